import ./fixtures { Uneven, ten_servers }
import ./minutes { MinuteOfDay }
import ./server { Machine, Report }

test "a batch takes exactly what the reserve leaves" {
  expect next_batch(ten_servers([(0, 560)]), 0).size == 3
  expect next_batch(ten_servers([(0, 561)]), 0).size == 2
}

test "a spike in the last minute of the warm-up holds the batch back" {
  run = ten_servers([(0, 400), (99, 400), (100, 790), (101, 400)])
  expect [69, 70, 100, 101].map(now => next_batch(run, now).size) == [5, 0, 0, 5]
}

test "a peak just after midnight is seen from the evening before" {
  run = ten_servers([(9, 400), (10, 790), (11, 400)])
  expect [1419, 1420].map(now => next_batch(run, now).size) == [5, 0]
}

test "stuck and unknown servers shrink later batches" {
  var run = ten_servers([(0, 560)])
  batch = run.begin_batch(0)
  run.hear(batch[0], each(Report.stuck, Report.unknown), 1)
  for _ in 0..3 { run.finish_step(10) }

  expect next_batch(run, 100).size == 2
}

test "batches grow as the last one warms" {
  var run = ten_servers([(0, 480)])
  expect run.begin_batch(0).size == 4
  for _ in 0..3 { run.finish_step(9) }

  expect [14, 15, 20, 29, 30].map(now => next_batch(run, now).size) == [0, 1, 2, 3, 4]
}

test "nothing is offered while a batch is out" {
  var run = ten_servers([(0, 0)])
  run.policy.batch_limit = 2
  expect run.begin_batch(0).size == 2
  expect run.begin_batch(1).is_empty() and run.step_began == 0
}

test "a batch is spread over the racks" {
  var run = ten_servers([(0, 0)])
  run.policy.rack_limit = 1
  expect next_batch(run, 0) == [0, 2, 4, 6, 8]
}

test "the fullest rack goes first, and a small server fills the room that's left" {
  machines: List<(Text, u16)> = [("a", 500), ("b", 100), ("b", 300), ("b", 250), ("c", 50)]
  servers =
    machines.map(((rack, capacity)) => Server(Machine { name: "s{capacity}", rack, capacity }))
  usual = ten_servers([(0, 640)])
  expect next_batch(Run(servers, usual.forecast, usual.policy), 0) == [2, 1]
}

test "a batch with a slow server needs cover until that one is warm, and any other doesn't" {
  var run = ten_servers([(0, 400), (99, 400), (100, 790), (101, 400)])
  run.policy.slow_racks = ["r1"]
  expect [49, 50, 69].map(now => next_batch(run, now))
    == [[0, 2, 4, 6, 8], [0, 4, 6, 8, 1], [0, 4, 6, 8, 1]]
}

test "a slow server's longer cover has to spare the servers before it and after it too" {
  var run = ten_servers([(0, 400), (39, 400), (40, 640), (41, 400)])
  (rack, expected) =
    each(("r0", [0, 2].list()), ("r1", [0, 2].list()), ("r2", [0, 2, 6, 8, 1].list()))
  run.policy.slow_racks = [rack]
  expect next_batch(run, 0) == expected
}

fn warm_up_of(server: Server, run: Run) -> Int {
  policy = run.policy
  is_slower =
    policy.slow_racks.has(server.machine.rack) and policy.slow_minutes > policy.warm_minutes
  if is_slower { policy.slow_minutes } else { policy.warm_minutes }
}

// The brief's rule, worked out without the planner's sums.
fn could_go(run: Run, batch: [Size], now: Minute) -> Bool {
  slowest = batch.map(i => warm_up_of(run.servers[i], run)).max() else 0
  for minute in now..=now + 3 + 5 + 2 + slowest {
    var serving = 0
    for i, server in run.servers {
      if server.stage is :waiting | :skipped and not batch.has(i) {
        serving += server.machine.capacity
      }

      if server.stage is :returned(checked) | :resumed(checked) and minute > checked {
        warm = warm_up_of(server, run)
        serving += server.machine.capacity * min(minute - checked - 1, warm) / warm
      }
    }

    if serving * 100 < run.forecast.at(minute) * 115 { return false }
  }

  racks = batch.map(i => run.servers[i].machine.rack)
  batch.size <= 4 and racks.all(rack => racks.count(it => it == rack) <= run.policy.rack_limit)
}

test "an offer names no server twice, keeps to the order, and has no room for one more" (
  uneven: Uneven,
  start: MinuteOfDay,
  later: u8,
) {
  var run = uneven.run(start)
  while run.step() is not none { run.finish_step(start) }

  now = start + later
  batch = next_batch(run, now)
  expect batch.is_empty() or could_go(run, batch, now)
  expect Set.of(batch).size == batch.size
  for i, server in run.servers {
    if server.stage == :waiting and not batch.has(i) { expect not could_go(run, batch + [i], now) }
  }

  var in_order = List<Size>()
  for i in queue(run.servers) {
    if could_go(run, in_order + [i], now) { in_order.push(i) }
  }

  expect batch == in_order
}
