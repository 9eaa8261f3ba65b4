// Disputes that several modules' tests use.
import json
import ./dispute { Dispute }

pub const junction_json: [u8] = embed "../examples/junction.json"

pub fn junction() -> Dispute { json.decode_strict<Dispute>(junction_json) }
