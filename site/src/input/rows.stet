// Splits pasted text into cells, whether it came from a spreadsheet, a CSV file or a terminal.
import unicode
import ../rules/forecast { Rate }

// Lines count from 1.
pub data Row { line: Size, cells: List<Text> }
pub data Problem { line: Size, message: Text }

// Blank lines and comments are left out. So is a heading, but only if it begins with one of
// `headings` and has no figure, so that a mistyped first row is reported and not dropped.
pub fn split(text: Str, headings: [Text]) -> List<Row> {
  var rows = List<Row>()
  plain = text.replace("\u{feff}", "").replace("\r\n", "\n").replace("\r", "\n")
  for index, whole in plain.lines() {
    line = unicode.trim(whole.cut_text(" # ").0)
    if line.starts_with("#") { continue }
    cells = cells_of(line)
    first = cells.first() else continue
    is_heading = rows.is_empty() and headings.has(first.lower_ascii()) and not cells.any(is_figure)
    if not is_heading { rows.push(Row { line: index + 1, cells }) }
  }

  rows
}

// Whether a cell begins with a digit, leaving aside any sign or other mark, as in "-5" or ".5k".
fn is_figure(cell: Str) -> Bool {
  unicode
    .split_prefix_where(cell, c => not unicode.is_letter(c)).0
    .char_list()
    .any(unicode.is_digit)
}

fn cells_of(line: Str) -> List<Text> {
  separators: [Ascii; 3] = ['\t', ';', ',']
  parts = match separators.first_where(separator => line.has(separator)) {
    some(',') if has_only_grouping_commas(line) => line.words().list()
    some(separator) => line.split(separator).list()
    none => line.words().list()
  }

  var cells = parts.map(part => copy unicode.trim(part.replace("\"", "")))
  while cells.last() == "" { _ = cells.pop() }

  cells
}

// As in "bid-1 A 12,000".
fn has_only_grouping_commas(line: Str) -> Bool {
  line.words()
    .list()
    .all(word => not word.has(',') or (word != line and read_rate(word) is not none))
}

type Scaled = Decimal(6)

// Reads 12000, 12,000, 12k or 1.2M. It refuses 12.000, 0,500 and 1,5k, which differ by country.
pub fn read_rate(text: Str) -> Rate? {
  lower = text.lower_ascii()
  if lower.strip_suffix("m") is some(millions) { return Rate.of((try Scaled.read(millions)).units) }
  if lower.strip_suffix("k") is some(thousands) {
    units = (try Scaled.read(thousands)).units
    return if units % 1000 == 0 { Rate.of(units / 1000) } else { none }
  }

  groups = lower.split(',').list()
  if groups[1..].any(group => group.size != 3) { return none }
  if groups.size > 1 and (try groups[0].parse_digits(10)) == 0 { return none }
  Rate.of(try groups.join("").parse_digits(10))
}
