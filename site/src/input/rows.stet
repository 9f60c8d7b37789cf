// Splits pasted text into cells, whether it came from a spreadsheet, a CSV file or a terminal.
import unicode
import ../rules/forecast { Rate }

const byte_order_mark = "\u{feff}"

// Lines count from 1. A row has a stray # if it begins with one that doesn't make it a comment.
pub data Row { line: Size, cells: List<Text>, has_stray_hash: Bool }
pub data Problem { line: Size, message: Text }

// Blank lines, comments and headings are left out.
pub fn split(text: Str, headings: [Text]) -> List<Row> {
  // A heading has to come before the data. A row with a stray # was probably meant as a comment, so
  // it doesn't count as data, or the heading below it would be refused as well.
  var rows = List<Row>(), has_data = false
  plain = text.replace(byte_order_mark, "").replace("\r\n", "\n").replace("\r", "\n")
  for index, line in plain.lines() {
    cells = cells_of(content_of(line))
    if cells.is_empty() or (not has_data and is_heading(cells, headings)) { continue }
    has_stray_hash = cells[0].starts_with("#")
    if not has_stray_hash { has_data = true }
    rows.push(Row { line: index + 1, cells, has_stray_hash })
  }

  rows
}

// Passes each row to `read_row`, and returns the problems in the order of their lines. A row with a
// stray # is refused here, so no reader has to look for one.
pub fn read_each(rows: [Row], read_row: fn(Row) fails Problem) -> List<Problem> {
  var problems = List<Problem>()
  for row in rows {
    if row.has_stray_hash {
      message = "“{row.cells[0]}” can't begin a row. For a comment, put a space after the first #."
      problems.push(Problem { line: row.line, message })
    } else {
      read_row(row) catch problem { problems.push(problem) }
    }
  }

  problems
}

// A line without its comment, or the spaces around it. A # only begins a comment as a word of its
// own, since it may also be in a rack's name, or begin a spreadsheet's error such as "#REF!".
fn content_of(line: Str) -> Str {
  content = unicode.trim(line.cut_text(" # ").0)
  if content.starts_with("#") and unicode.words(content)[0] == "#" { "" } else { content }
}

// A row with a figure is never one, so that a mistyped first row is reported and not dropped.
fn is_heading(cells: [Text], headings: [Text]) -> Bool {
  headings.has(cells[0].lower_ascii()) and not cells.any(is_figure)
}

// Whether a cell begins with a digit, leaving aside any sign or other mark, as in "-5" or ".5k".
fn is_figure(cell: Str) -> Bool {
  unicode
    .split_prefix_where(cell, c => not unicode.is_letter(c)).0
    .char_list()
    .any(unicode.is_digit)
}

// Rewrites each line, and keeps the breaks between them as they were.
pub fn map_lines(text: Str, rewrite: fn(Str) -> Text) -> Text {
  text.split('\n').list().map(part => part.split('\r').list().map(rewrite).join("\r")).join("\n")
}

// Keeps a row's first `count` cells as they were written, and its comment. Any other cells are
// replaced by `word`, which is set off as the row's own cells are.
pub fn with_last_cell(line: Str, count: Size, word: Str) -> Text {
  plain = line.replace(byte_order_mark, "")
  content = content_of(plain)
  parts = parts_of(content)
  edited = if separator_of(content) is some(separator) {
    padding = if parts[count - 1].starts_with(" ") { " " } else { "" }
    "{parts[..count].join("{Char(separator)}")}{Char(separator)}{padding}{word}"
  } else {
    var kept = content
    for part in reverse parts[count..] { kept = kept.trim_suffix(part).trim_end() }

    "{kept} {word}"
  }

  plain.replace_first(content, edited)
}

// Gives none for a row whose cells are set off by spaces.
fn separator_of(line: Str) -> Ascii? {
  separators: [Ascii; 3] = ['\t', ';', ',']
  separator = try separators.first_where(it => line.has(it))
  if separator == ',' and has_only_grouping_commas(line) { none } else { separator }
}

fn parts_of(line: Str) -> List<Str> {
  if separator_of(line) is some(separator) {
    line.split(separator).list()
  } else {
    line.words().list()
  }
}

fn cells_of(line: Str) -> List<Text> {
  var cells = parts_of(line).map(part => copy unicode.trim(part.replace("\"", "")))
  while cells.last() == "" { _ = cells.pop() }

  cells
}

// As in "bid-1 A 12,000".
fn has_only_grouping_commas(line: Str) -> Bool {
  line.words()
    .list()
    .all(word => not word.has(',') or (word != line and read_rate(word) is not none))
}

type Scaled = Decimal(6)

// Reads 12000, 12,000, 12k or 1.2M. It refuses 12.000, 0,500 and 1,5k, which differ by country.
pub fn read_rate(text: Str) -> Rate? {
  lower = text.lower_ascii()
  if lower.strip_suffix("m") is some(millions) { return Rate.of((try Scaled.read(millions)).units) }
  if lower.strip_suffix("k") is some(thousands) {
    units = (try Scaled.read(thousands)).units
    return if units % 1000 == 0 { Rate.of(units / 1000) } else { none }
  }

  groups = lower.split(',').list()
  if groups[1..].any(group => group.size != 3) { return none }
  if groups.size > 1 and (try groups[0].parse_digits(10)) == 0 { return none }
  Rate.of(try groups.join("").parse_digits(10))
}
