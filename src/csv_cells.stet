// Finds the cells in CSV that customers have typed or pasted. A quotation mark there may be a ditto
// mark or stand for inches, so each cell is judged by itself.
import unicode

// These are tried in order, so the ones that are rarer in a cell's own text come first.
pub const separators: [Ascii; 4] = ['\t', '|', ';', ',']

pub fn is_separator(c: Char) -> Bool { separators.any(separator => c == Char(separator)) }

pub fn is_empty(cell: Str) -> Bool { unicode.trim(cell).is_empty() }

// A cell in quotation marks, by the positions of those two, and of the separator or line's end
// that follows it.
pub data Quoted { open: Int, close: Int, end: Int }

// With `has_dittos`, a mark that's all of a cell doesn't open one that begins with the separator.
pub fn split(line: Str, separator: Ascii, has_dittos: Bool) -> List<Text> {
  if not line.has('"') { return line.split(separator).map(cell => Text(cell.trim())) }

  var cells = List<Text>(), at = 0
  while at <= line.size {
    if quoted_at(line, at, separator, has_dittos) is some(cell) {
      cells.push(line[cell.open + 1..cell.close].trim().replace("\"\"", "\""))
      at = cell.end + 1
    } else {
      end = bare_end(line, at, separator)
      cells.push(line[at..end].trim())
      at = end + 1
    }
  }

  cells
}

// Looks along the line from the cell at `start`, for one in quotation marks that runs on to another
// line.
pub fn next_broken(text: Str, start: Int, separator: Ascii) -> Quoted? {
  var at = start
  loop {
    quoted = quoted_at(text, at, separator, true)
    if quoted is some(cell) and text[cell.open..cell.close].has('\n') { return cell }
    end = quoted?.end else bare_end(text, at, separator)
    if text.get(end) != separator { return none }
    at = end + 1
  }
}

// Returns a page's cells as they have to be written in a line, to be read back as the same cells.
pub fn on_one_line(cells: [Text]) -> List<Text> {
  cells.map(cell => sealed(unicode.words(cell).join(" ")))
}

// Puts a cell in quotation marks if it has one of its own that could run on into later cells.
fn sealed(cell: Str) -> Text {
  is_open = cell.size > 1 and cell[0] == '"' and closing_mark(cell, 1) is none
  if is_open { "\"{cell.replace("\"", "\"\"")}\"" } else { cell }
}

fn quoted_at(text: Str, start: Int, separator: Ascii, has_dittos: Bool) -> Quoted? {
  open = text.bytes.skip(start, " ")
  if text.get(open) != '"' { return none }
  if has_dittos and text.get(text.bytes.skip(open + 1, " ")) == separator { return none }
  close = try closing_mark(text, open + 1)
  end = text.bytes.skip(close + 1, " ")
  if ends_cell(text, end, separator) { Quoted { open, close, end } } else { none }
}

// Inside a cell, two marks stand for one.
fn closing_mark(text: Str, start: Int) -> Int? {
  var at = start
  loop {
    at += try text[at..].find('"')
    if text.get(at + 1) != '"' { return at }
    at += 2
  }
}

fn bare_end(text: Str, start: Int, separator: Ascii) -> Int {
  var at = start
  while not ends_cell(text, at, separator) { at += 1 }
  at
}

fn ends_cell(text: Str, at: Int, separator: Ascii) -> Bool {
  at == text.size or text[at] == separator or text[at] == '\n'
}
