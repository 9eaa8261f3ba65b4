import ./tests/helpers/samples { junction }

test "only the reassigned delays change their cause" {
  liable = Liability(junction())
  expect liable.before.all(cause => cause == :contractor)
  expect liable.after == [:client, :client, :contractor, :client]
}
