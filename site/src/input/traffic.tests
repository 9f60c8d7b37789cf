import ./rows { Figure, Line }

test "times may come in any order, and the higher figure for midnight is kept" {
  traffic = read("Time\tQPS\n12:30\t1.2M\n0\t5k\n24:00:00\t{each("4k", "5k")}")
  expect traffic.points == [Point { minute: 0, rate: 5000 }, Point { minute: 750, rate: 1_200_000 }]
  expect read("0:00 5\n24:00 7").forecast()?.at(0) == 7
}

test "midnight may be given once each way, in either order" {
  expect read(each("24:00 5\n0:00 7", "24:00 7\n0:00 5")).forecast()?.at(0) == 7
  expect read(each("24:00 5\n24:00 7", "0:00 5\n0:00 7")).problems
    == [Problem { line: 2, message: "00:00 is given twice." }]
}

test "there's no forecast while any line is wrong" {
  traffic = read("9:00 5\n9 6\n9pm 5\n10:00 many\n11:00,1,200")
  expect traffic.forecast() is none and read("").forecast() is none
  expect traffic.problems.map(problem => "{problem.line}: {problem.message}") == [
    "2: 09:00 is given twice.",
    "3: “9pm” isn't a time, such as 18:30.",
    "4: “many” isn't a rate, such as 950k or 1.2M.",
    "5: Give a time and a rate.",
  ]
}

test "a first row with a figure for its rate is refused, and not taken for a heading" (
  figure: Figure,
) {
  traffic = read("{headings[each(0..headings.size)]}\t{figure.text()}\n9:00 5")
  expect traffic.problems.map(problem => problem.line) == [1]
}

test "a forecast of office hours gets a warning about the night" {
  expect read("9 1\n12 1\n15 1").gap_warning()
    == "There are no figures between 15:00 and 09:00, so a straight line is assumed."
  expect read(List.filled_by(8, i => "{i * 3} 1").join("\n")).gap_warning() is none
}

test "every time of day reads back" (minute: MinuteOfDay) {
  expect read_time(clock_text(minute)) == minute
}

expect ["24:01", "25", "9:5", "9:60", "-1", "", "9:00:30"].all(text => read_time(text) is none)

test "every line is a point or is refused by its number, unless it's blank or a comment" (
  lines: Map<MinuteOfDay, Line>,
) {
  traffic = read(lines.map((minute, line) => line.text("{clock_text(minute)},5")).join("\n"))
  for i, (minute, line) in lines.map((minute, line) => (minute, line)) {
    listed = traffic.points.count(point => point.minute == minute)
    refused = traffic.problems.count(problem => problem.line == i + 1)
    expect listed + refused == if line is :row(_, _, _) { 1 } else { 0 }
  }
}
