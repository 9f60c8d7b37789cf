test "a row reads the same however it's separated" {
  line =
    each("a,b,9", "a\tb\t9\t", "a; b; 9", "  a   b 9 # new", `"a","b","9"`, "\u{feff}a, b, 9\r\n")
  expect split(line, []).map(row => row.cells) == [["a", "b", "9"]]
}

test "a comma in a number doesn't split a row that has other separators" {
  expect split(each("a b 12,000", "a\tb\t12,000"), [])[0].cells == ["a", "b", "12,000"]
}

test "a number sign in a cell doesn't begin a comment" {
  expect split("a, Rack #3, 9", [])[0].cells == ["a", "Rack #3", "9"]
}

test "headings, comments and blank lines are passed over but still counted" {
  expect split("# today\nName,rack\n\na,b\n,,\nname,b", ["name"]).map(row => row.line) == [4, 6]
  expect split("name,A,100", ["name"]).size == 1
}

test "a comment ends with its line, however lines end" {
  text = ["a,A,9 # new", "b,A,9"].join(each("\n", "\r\n", "\r"))
  expect split(text, []).map(row => (row.line, row.cells[0])) == [(1, "a"), (2, "b")]
}

test "a comma that can't be for thousands is refused" {
  expect read_rate(each("0,500", ",500")) is none
}

test "rates are read as people write them" {
  expect read_rate(each("12500", "12,500", "12.5k", "12.5K", "0.0125M")) == 12500
  expect read_rate(each("", "k", "-5", "-5k", "12.000", "1,5k", "1,50", "0.0001k", "1001M", "1e3"))
    is none
}

test "no text makes reading panic" (text: Text) {
  _ = split(text, ["name"])
  _ = read_rate(text)
}

// Something that was meant as a number, whether or not it can be read as one.
pub data Figure { mark: Mark, digit: Digit, rest: List<Piece> }

pub table Mark | text: Str {
  plain        | ""
  minus        | "-"
  plus         | "+"
  point        | "."
  about        | "≈ "
}

table Digit | text: Str {
  zero      | "0"
  seven     | "7"
  wide      | "７"
}

table Piece | text: Str {
  zeros     | "000"
  point     | "."
  comma     | ","
  space     | " "
  colon     | ":"
  thousands | "k"
  unit      | "qps"
}

pub fn Figure.text(self) -> Text {
  "{@mark.text}{@digit.text}{@rest.map(piece => piece.text).join("")}"
}

test "a first row with a figure in any cell is kept" (figure: Figure) {
  var cells: List<Text> = ["name", "rack", "capacity"]
  cells.insert(each(1..=3), figure.text())
  expect split(cells.join(each(",", "\t", "; ", " ")), ["name"]).map(row => row.line) == [1]
}

test "a heading may have a digit after a letter" {
  expect split(each("name,rack,p99", "name\track\tqps in 2027", "name,#,(x1000)"), ["name"]) == []
}

// A line of either box. It's written as what it's meant to be, so a test needn't ask the reader.
pub type Line =
  | blank(Gap?)
  | comment(margin: Gap?, gap: Gap?)
  | row(margin: Gap?, damage: List<Damage>, has_comment: Bool)

pub table Gap | text: Str {
  space       | " "
  tab         | "\t"
  no_break    | "\u{a0}"
  wide        | "\u{3000}"
}

pub table Damage | text: Str {
  hash           | "#"
  error          | "#REF!"
  comma          | ","
  semicolon      | ";"
  quote          | "\""
  slashes        | "//"
  dash           | "-"
}

pub fn Line.text(self, cells: Str) -> Text {
  match self {
    :blank(gap) => gap?.text else ""
    :comment(margin, none) => "{margin?.text else ""}#"
    :comment(margin, some(gap)) => "{margin?.text else ""}#{gap.text}{cells}"
    :row(margin, damage, has_comment) => {
      comment = if has_comment { " # new" } else { "" }
      "{margin?.text else ""}{damage.map(it => it.text).join("")}{cells}{comment}"
    }
  }
}
