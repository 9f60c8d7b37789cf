fn after_steps(steps: Int) -> Server {
  var server = Server(Machine { name: "bid-1", rack: "A", capacity: 1000 })
  server.join_batch()
  for _ in 0..steps { server.finish_step(100) }

  server
}

test "a checked server is credited gradually, from the end of that minute" {
  credits =
    [50, 100, 101, 102, 111, 120, 121, 9999].map(minute => after_steps(3).credit(minute, 20))
  expect credits == [0, 0, 0, 50, 500, 950, 1000, 1000]
}

test "a server that's lost at any stage counts for nothing" {
  var server = after_steps(each(0..4))
  expect server.hear(:unknown, 200)
  expect server.credit(9999, 20) == 0
}

test "only a server whose restart was never asked for can queue again" {
  steps = each(0..4)
  var server = after_steps(steps)
  expect server.hear(each(Report.stuck, Report.unknown), 200)
  expect server.hear(:requeue, 200) == (steps == 0)
}

test "a stuck server that comes back has to warm from nothing" {
  var server = after_steps(each(0..4))
  expect server.hear(:stuck, 200) and server.hear(:restarted, 300)
  expect server.restarts == 1 and server.credit(306, 20) == 250
}

test "a cold server can't regain full credit by being skipped" {
  var server = after_steps(each(2, 3))
  expect server.hear(each(Report.stuck, Report.unknown), 101)
  expect not server.hear(:skip, 101)
}
