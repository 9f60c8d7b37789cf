// Splits pasted text into cells, whether it came from a spreadsheet, a CSV file or a terminal.
import unicode
import ../rules/forecast { Rate }

const byte_order_mark = "\u{feff}"

// Lines count from 1.
pub data Row { line: Size, cells: List<Text> }
pub data Problem { line: Size, message: Text }

// Blank lines and comments are left out. So is a heading, but only if it begins with one of
// `headings` and has no figure, so that a mistyped first row is reported and not dropped.
pub fn split(text: Str, headings: [Text]) -> List<Row> {
  var rows = List<Row>()
  plain = text.replace(byte_order_mark, "").replace("\r\n", "\n").replace("\r", "\n")
  for index, whole in plain.lines() {
    line = content_of(whole)
    if is_comment(line) { continue }
    cells = cells_of(line)
    first = cells.first() else continue
    is_heading = headings.has(first.lower_ascii())
      and not cells.any(is_figure)
      and rows.all(row => row.begins_with_hash())
    if not is_heading { rows.push(Row { line: index + 1, cells }) }
  }

  rows
}

// A spreadsheet's errors begin with a number sign too, as in "#REF!".
fn is_comment(line: Str) -> Bool { line.starts_with("#") and unicode.words(line)[0] == "#" }

fn Row.begins_with_hash(self) -> Bool { @cells.first() is some(first) and first.starts_with("#") }

// Such a row may have been meant as a comment, so this says how to write one.
pub fn Row.refuse_hash(self) {
  if @begins_with_hash() {
    fail Problem {
      line: @line,
      message: "“{@cells[0]}” can't begin a row. For a comment, put a space after the first #.",
    }
  }
}

// Whether a cell begins with a digit, leaving aside any sign or other mark, as in "-5" or ".5k".
fn is_figure(cell: Str) -> Bool {
  unicode
    .split_prefix_where(cell, c => not unicode.is_letter(c)).0
    .char_list()
    .any(unicode.is_digit)
}

// Rewrites each line, and keeps the breaks between them as they were.
pub fn map_lines(text: Str, rewrite: fn(Str) -> Text) -> Text {
  text.split('\n').list().map(part => part.split('\r').list().map(rewrite).join("\r")).join("\n")
}

// Keeps a row's first `count` cells as they were written, and its comment. Any other cells are
// replaced by `word`, which is set off as the row's own cells are.
pub fn with_last_cell(line: Str, count: Size, word: Str) -> Text {
  plain = line.replace(byte_order_mark, "")
  content = content_of(plain)
  parts = parts_of(content)
  edited = if separator_of(content) is some(separator) {
    padding = if parts[count - 1].starts_with(" ") { " " } else { "" }
    "{parts[..count].join("{Char(separator)}")}{Char(separator)}{padding}{word}"
  } else {
    var kept = content
    for part in reverse parts[count..] { kept = kept.trim_suffix(part).trim_end() }

    "{kept} {word}"
  }

  plain.replace_first(content, edited)
}

fn content_of(line: Str) -> Str { unicode.trim(line.cut_text(" # ").0) }

// Gives none for a row whose cells are set off by spaces.
fn separator_of(line: Str) -> Ascii? {
  separators: [Ascii; 3] = ['\t', ';', ',']
  separator = try separators.first_where(it => line.has(it))
  if separator == ',' and has_only_grouping_commas(line) { none } else { separator }
}

fn parts_of(line: Str) -> List<Str> {
  if separator_of(line) is some(separator) {
    line.split(separator).list()
  } else {
    line.words().list()
  }
}

fn cells_of(line: Str) -> List<Text> {
  var cells = parts_of(line).map(part => copy unicode.trim(part.replace("\"", "")))
  while cells.last() == "" { _ = cells.pop() }

  cells
}

// As in "bid-1 A 12,000".
fn has_only_grouping_commas(line: Str) -> Bool {
  line.words()
    .list()
    .all(word => not word.has(',') or (word != line and read_rate(word) is not none))
}

type Scaled = Decimal(6)

// Reads 12000, 12,000, 12k or 1.2M. It refuses 12.000, 0,500 and 1,5k, which differ by country.
pub fn read_rate(text: Str) -> Rate? {
  lower = text.lower_ascii()
  if lower.strip_suffix("m") is some(millions) { return Rate.of((try Scaled.read(millions)).units) }
  if lower.strip_suffix("k") is some(thousands) {
    units = (try Scaled.read(thousands)).units
    return if units % 1000 == 0 { Rate.of(units / 1000) } else { none }
  }

  groups = lower.split(',').list()
  if groups[1..].any(group => group.size != 3) { return none }
  if groups.size > 1 and (try groups[0].parse_digits(10)) == 0 { return none }
  Rate.of(try groups.join("").parse_digits(10))
}
