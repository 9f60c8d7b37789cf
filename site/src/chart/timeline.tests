import ../rules/fixtures { ten_servers }

test "the lines show the past, the plan, the traffic and the reserve" {
  var session = Session(ten_servers([(0, 560)]), 60)
  session.make(:begin([0, 2, 4]), 65)
  timeline = Timeline(session, projection.project(session.run, 66))
  expect timeline.from == 0 and timeline.levels == [500, 600, 700, 800, 900, 1000, 1100]
  expect [59, 60, 65, 78].map(minute => timeline.readings[minute].capacity)
    == [none, 1000, 700, 730]
  expect timeline.line(it => it.traffic).starts_with("0.00,90.00 ")
  expect timeline.line(it => it.needed).ends_with(" 100.00,66.67")
  expect timeline.blocks[0] == Block { start: 65, end: 75, size: 3, kind: :current }
  expect timeline.blocks[1] == Block { start: 83, end: 93, size: 1, kind: :planned }
}

test "a held batch is drawn until it's called off" {
  var session = Session(ten_servers([(0, 400), (99, 400), (100, 560), (101, 400)]), 0)
  session.make(:begin([0, 2, 4, 6, 8]), 0)
  timeline = Timeline(session, projection.project(session.run, 80))
  expect timeline.blocks[0] == Block { start: 0, end: 80, size: 5, kind: :current }
}
