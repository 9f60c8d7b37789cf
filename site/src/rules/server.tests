fn after_steps(steps: Int) -> Server {
  var server = Server(Machine { name: "bid-1", rack: "A", capacity: 1000 })
  server.join_batch()
  for _ in 0..steps { server.finish_step(100) }

  server
}

test "a checked server is credited gradually, from the end of that minute" {
  credits =
    [50, 100, 101, 102, 111, 120, 121, 9999].map(minute => after_steps(3).credit(minute, Policy {}))
  expect credits == [0, 0, 0, 50, 500, 950, 1000, 1000]
}

test "a server in a slow rack climbs over its own time, or the usual one if that's longer" {
  (rack, slow_minutes, expected) = each(
    ("A", 40, [0, 25, 500, 975, 1000]),
    ("A", 10, [0, 50, 1000, 1000, 1000]),
    ("B", 40, [0, 50, 1000, 1000, 1000]),
  )
  policy = Policy { slow_racks: [rack], slow_minutes }
  expect [101, 102, 121, 140, 141].map(minute => after_steps(3).credit(minute, policy)) == expected
}

test "a slow server whose restart didn't take warms slowly too" {
  var server = after_steps(1)
  expect server.hear(:stuck, 200) and server.hear(:skip, 300)
  policy = Policy { slow_racks: ["A"] }
  expect server.credit(321, policy) == 500 and server.warm_at(policy) == 341
}

test "a server that's lost at any stage counts for nothing" {
  var server = after_steps(each(0..4))
  expect server.hear(:unknown, 200)
  expect server.credit(9999, Policy {}) == 0
}

test "only a server whose restart was never asked for can queue again" {
  steps = each(0..4)
  var server = after_steps(steps)
  expect server.hear(each(Report.stuck, Report.unknown), 200)
  expect server.hear(:requeue, 200) == (steps == 0)
}

test "a stuck server that comes back has to warm from nothing" {
  var server = after_steps(each(0..4))
  expect server.hear(:stuck, 200) and server.hear(:restarted, 300)
  expect server.restarts == 1 and server.credit(306, Policy {}) == 250
}

test "a cold server can't regain full credit by being skipped" {
  var server = after_steps(each(2, 3))
  expect server.hear(each(Report.stuck, Report.unknown), 101)
  expect not server.hear(:skip, 101)
}
