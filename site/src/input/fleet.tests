import ./rows { Figure, Line }

test "a state that isn't recognized is unknown" {
  fleet = read("host,rack,qps,state\na,A,1k,up\nb,A,2k,OK\nc,B,3k,skip\nd,B,4k,flapping")
  expect fleet.problems.is_empty()
  expect fleet.servers.map(server => server.machine.capacity) == [1000, 2000, 3000, 4000]
  expect fleet.servers.map(server => server.stage)
    == [:waiting, :waiting, :skipped, :troubled(:unknown)]
}

test "a missing state is unknown if any row, above or below, says that it's up" {
  state = each("up", "OK", "Serving", "healthy", "active")
  fleet = read("a,A,1\nb,A,1,{state}\nc\tA\t1\t\nd,A,1,\"\" # up\ne,A,1,down")
  expect fleet.servers.map(server => server.is_troubled()) == [true, false, true, true, true]
  expect fleet.unreported == 3
}

test "a missing state is up in any other list" {
  other = each("b,A,1,skip", "b,A,1,unknown", "b,A,1,down", "up,ok,1", "b,A,1 # up", "# b,A,1,up")
  fleet = read("host,rack,qps,active\na,A,1\n{other}")
  expect fleet.servers[0].is_waiting() and fleet.unreported == 0
}

test "each bad line is explained" {
  fleet = read("alpha east lots\na,A,1\nA,B,1\nb,A\nc;A;0\nd,A,12,000\n$(halt),A,1\ne,,1")
  expect fleet.problems.map(problem => "{problem.line}: {problem.message}") == [
    "1: “lots” isn't a capacity, such as 12000 or 12k.",
    "3: A is already on line 2.",
    "4: Give a name, a rack and a capacity.",
    "5: “0” isn't a capacity, such as 12000 or 12k.",
    "6: There's a number too many. Write 12000, and not 12,000.",
    "7: “$(halt)” isn't a host name.",
    "8: e has no rack.",
  ]
}

test "a host can't be listed twice by spelling it another way" {
  fleet = read("bid.example,A,1\nbid.example2,A,1\n{each("BID.example", "bid.example.")},B,1")
  expect fleet.servers.size == 2 and fleet.problems.map(problem => problem.line) == [3]
}

test "a rack can't be split in two by spelling it another way" {
  expect read("a,Süd,1\nb,Nord,1\nc,SÜD,1\nd,Süd,1").problems
    == [Problem { line: 3, message: "Rack “SÜD” is written “Süd” above." }]
}

test "a no-break space, as in a table from a web page, doesn't make a second rack" {
  expect read("a\tA\t1\nb\tA\u{a0}\t1").servers.map(server => server.machine.rack) == ["A", "A"]
}

test "every row becomes a server or a problem" (lines: List<(u8, Text, u16)>) {
  text = lines.map(((number, rack, capacity)) => "s{number},{rack},{capacity}").join("\n")
  fleet = read(text)
  expect fleet.servers.size + fleet.problems.size == rows.split(text, headings).size
}

// This counts the lines that were written, and not the rows that were found in them.
test "a server with a figure for its capacity is read or refused, on any line and by any name" (
  figure: Figure,
) {
  line = [headings[each(0..headings.size)], "A", figure.text()].join(each(",", "\t", " "))
  fleet = read(each("", "host,rack,capacity\n", "# today\n\n") + line + "\nb,B,1")
  expect fleet.servers.size + fleet.problems.size == 2
}

test "marking a host keeps its row's name, rack, capacity and comment as they were written" {
  (before, after) = each(
    ("a1,A,100 # old disk", "a1,A,100,unknown # old disk"),
    ("A1., Rack #3, 12k, OK  # a1, up", "A1., Rack #3, 12k, unknown  # a1, up"),
    ("\ta1\tA\t12,000\t", "\ta1\tA\t12,000\tunknown\t"),
    (`"a1";"A";"100";"skip";;`, `"a1";"A";"100";unknown`),
    ("a1,A,100, # no answer", "a1,A,100,unknown # no answer"),
    ("  a1   up  12,000   up # up", "  a1   up  12,000 unknown # up"),
  )
  expect mark_unknown(before, ["a1"]) == after
}

test "marking leaves headings, comments, other hosts and unreadable rows, and adds no host" {
  text = "\u{feff}host,rack,qps\r\n# a1,A,100\r\n\r\na10,a1,100 # a1\ra1,A,12,000\na1,A\n"
  expect mark_unknown(text, ["a1", "host", "gone"]) == text
}

data Written {
  is_given_up: Bool,
  separator: Choice,
  state: Choice,
  margin: Choice,
  comment: Choice,
  line_end: Choice,
}

type Choice = Size where it < 5

fn Written.text(self, name: Str) -> Text {
  separator = [",", ", ", "\t", ";", "  "][@separator]
  state = ["", separator, "{separator}up", "{separator}skip", "{separator}\"down\""][@state]
  margin = ["", " ", "\t", "\u{a0}", "\u{feff}"][@margin]
  comment = ["", " ", " # old", " # a, b; c\td", " # {name} # up"][@comment]
  line_end = ["\n", "\r\n", "\r", "\n\n", "\r\u{feff}\n"][@line_end]
  "{margin}{name}{separator}A{separator}1k{state}{comment}{line_end}"
}

test "however a list is written, marking changes just the state of just those hosts" (
  written: List<Written>,
) {
  lines = List.filled_by(written.size, i => written[i].text("s{i}"))
  given_up =
    List.filled_by(written.size, i => if written[i].is_given_up { "S{i}." } else { "gone" })
  marked = mark_unknown(lines.join(""), given_up)
  expect marked == lines.map(line => mark_unknown(line, given_up)).join("")
  expect mark_unknown(marked, given_up) == marked
  fleet = read(marked)
  expect fleet.problems.is_empty() and fleet.servers.size == written.size
  for i, server in fleet.servers {
    expect server.machine == Machine { name: "s{i}", rack: "A", capacity: 1000 }
    line = mark_unknown(lines[i], given_up)
    if written[i].is_given_up {
      expect server.stage == :troubled(:unknown)
      expect line.cut_text(" # ").1 == lines[i].cut_text(" # ").1
    } else {
      expect line == lines[i]
    }
  }
}

test "a state that's a word, a number sign in a rack and a comment after a row are all accepted" {
  fleet = read("d1,D,100,down\nd2, Rack #3, 100 # new\nd3,D,100,#N/A\nd4,D,100,http 503")
  expect fleet.problems.is_empty() and fleet.servers[1].machine.rack == "Rack #3"
  expect fleet.servers.map(server => server.is_troubled()) == [true, false, true, true]
}

test "every line is a server or is refused by its number, unless it's blank or a comment" (
  lines: List<Line>,
) {
  fleet = read(List.filled_by(lines.size, i => lines[i].text("s{i},A,{i + 1}")).join("\n"))
  for i, line in lines {
    listed = fleet.servers.count(server => server.machine.capacity == i + 1)
    refused = fleet.problems.count(problem => problem.line == i + 1)
    expect listed + refused == if line is :row(_, _, _) { 1 } else { 0 }
  }
}

test "a figure that spills into the fourth cell is never taken for a state" (figure: Figure) {
  spilled = Figure { ..figure, mark: :plain }.text()
  fleet = read(["a", "A", "12", spilled].join(each(",", "\t", "; ", " ")))
  expect fleet.servers.is_empty() and fleet.problems.size == 1
}

test "a line that may have been meant as a comment is told how to be one, and spares the heading" {
  fleet = read("#from the wiki\nname,rack,capacity\n#N/A,C,100\n## a,A,1\na,A,12,5k")
  expect fleet.problems.map(problem => "{problem.line}: {problem.message}") == [
    "1: “#from” can't begin a row. For a comment, put a space after the first #.",
    "3: “#N/A” can't begin a row. For a comment, put a space after the first #.",
    "4: “## a” can't begin a row. For a comment, put a space after the first #.",
    "5: “5k” isn't a state, since it begins with a digit. Write 12.5k, and not 12,5k. If a rack's name has a space, put commas between the cells.",
  ]
}

// One way to write a rack. A person sees "Row 1", "Row1", "Row 1 B" or "Row1 B".
pub data Rack { first_gap: Spacing?, second_gap: Spacing?, is_upper: Bool }
data Spacing { first: Space, more: List<Space>, has_zero_width: Bool }

table Space | text: Str {
  plain     | " "
  no_break  | "\u{a0}"
  narrow    | "\u{202f}"
  thin      | "\u{2009}"
  wide      | "\u{3000}"
}

fn Spacing.text(self) -> Text {
  zero_width = if @has_zero_width { "\u{200b}" } else { "" }
  "{@first.text}{zero_width}{@more.map(space => space.text).join("")}"
}

pub fn Rack.text(self) -> Text {
  end = if @second_gap is some(gap) { "{gap.text()}B" } else { "" }
  "{if @is_upper { "ROW" } else { "Row" }}{@first_gap?.text() else ""}1{end}"
}

pub fn Rack.is_same_as(self, other: Rack) -> Bool {
  (@first_gap is none, @second_gap is none) == (other.first_gap is none, other.second_gap is none)
}

test "a list is refused just when it writes one rack in two ways" (one: Rack, other: Rack) {
  problems = read("a,{one.text()},1\nb,{other.text()},1").problems
  if one.is_same_as(other) and one.text() != other.text() {
    expect problems.map(problem => problem.line) == [2]
    has_same_gaps = one.first_gap == other.first_gap and one.second_gap == other.second_gap
    expect problems[0].message.contains("spaces") == not has_same_gaps
  } else {
    expect problems.is_empty()
  }
}
