// Puts a table's row back on one line, if it has line breaks in a cell in quotation marks.
import unicode
import ./bend_lines
import ./csv_cells { Quoted }
import ./headings
import ./lines
import ./tables { Header, Row }

// Returns the text with a space for each of those line breaks. Its lines have to end in LF alone.
pub fn joined(text: Str) -> Text {
  claim if not text.has('"') { result == text }

  if not text.has('"') { return text }
  var joiner = Joiner {}, start = 0
  loop {
    end = joiner.row_end(text, start)
    joiner.done.add(text[start..end].replace("\n", " "))
    if end == text.size { return joiner.done }
    joiner.done.add("\n")
    start = end + 1
  }
}

// Few texts have such a cell, so the headers are only looked for once one is found.
type Joiner {
  done: Text = "",
  searched: Size = 0,  // how much of that the headers come from
  bend_header: Frozen<Header>? = none,
  order_header: Frozen<Header>? = none,  // if that list hasn't ended
  failed_to: Int = 0,  // the lines that end before this were found not to make up one row
}

// Returns the end of the row that begins at `start`, which is usually the end of that line.
fn Joiner.row_end(edit self, text: Str, start: Int) -> Int {
  first_end = line_end(text, start)
  first = text[start..first_end]
  if not first.has('"') or first_end < @failed_to or first.trim().starts_with(">") {
    return first_end
  }

  for separator in csv_cells.separators {
    if csv_cells.next_broken(text, start, separator) is none { continue }
    @catch_up()
    known = [@order_header, @bend_header, header_in(first)]
    headers = known.filter_map(header => header).filter(header => header.is_split_by(separator))
    end = end_of_cells(text, start, separator, headers)
    if end == first_end { continue }

    row = text[start..end].replace("\n", " ")
    cell_count = csv_cells.split(row, separator, has_dittos: true).size
    if headers.any(header => header.fits(cell_count))
        or header_in(row) is some(header) and header.is_split_by(separator)
        or headings.read(unicode.trim(row)) is not none {
      return end
    }

    @failed_to = end
  }

  first_end
}

fn Joiner.catch_up(edit self) {
  for line in @done[@searched..].lines() {
    if header_in(line) is some(header) {
      @order_header = none
      if header.is_bend_list() { @bend_header = header } else { @order_header = header }
    } else if lines.is_empty_row(line)
        or not lines.is_rule(line) and @order_header?.row(line) is none {
      @order_header = none
    }
  }

  @searched = @done.size
}

fn header_in(line: Str) -> Frozen<Header>? { Frozen.of(try tables.any_header(line)) }

// Returns the end of the last line that the cells from `start` run on to. Stray marks on two rows
// can look like a cell, so marks that may be stray don't run over a line that reads by itself.
fn end_of_cells(text: Str, start: Int, separator: Ascii, headers: [Frozen<Header>]) -> Int {
  var end = line_end(text, start), at = start
  first = text[start..end]
  may_be_whole = reads_alone(first, headers) or not rows_in(first, headers).is_empty()
  while csv_cells.next_broken(text, at, separator) is some(cell) {
    cell_end = line_end(text, cell.end)
    later = text[end + 1..cell_end].split('\n').list()

    // If the first line can't be a whole row, the last may just be the rest of it.
    rivals = if may_be_whole or at > start { later[..] } else { later[..later.size - 1] }
    if may_be_stray(text, cell, separator, later[later.size - 1], headers)
        and rivals.any(line => reads_alone(line, headers)) {
      break
    }

    end = cell_end
    if cell.end == end { break }
    at = cell.end + 1
  }

  end
}

// Whether the cell's opening mark may be a ditto mark, or its closing one that or an inch mark.
fn may_be_stray(
  text: Str,
  cell: Quoted,
  separator: Ascii,
  last_line: Str,
  headers: [Frozen<Header>],
) -> Bool {
  inside = text[cell.open + 1..cell.close]
  if inside.cut('\n').0.is_blank() { return true }

  words = unicode.split_where(inside, c => c.is_space() or c == Char(separator))
  word = words[words.size - 1]
  match word.char_list().last() {
    some(last) => last is '0'..='9' | '¼'..='¾' and not word[0].is_letter()  // "V12" is no size.
    none => headers.is_empty() or not rows_in(last_line, headers).is_empty()
  }
}

// Whether the line is by itself a whole row, or some other line of a list.
fn reads_alone(line: Str, headers: [Frozen<Header>]) -> Bool {
  rows_in(line, headers).any(row => not row.is_short or row.is_readable())
    or header_in(line) is not none
    or headings.read(unicode.trim(line)) is not none
    or bend_lines.values_in(unicode.trim(line)) is not none
}

// Returns each way to read the line as a row, whether or not it ends inside a quoted cell.
fn rows_in(line: Str, headers: [Frozen<Header>]) -> List<Row> {
  headers.flat_map(header => [header.row(line), header.row("{line}\"")].filter_map(row => row))
}

fn line_end(text: Str, start: Int) -> Int { start + text[start..].find_or_end('\n') }
