// Reads a table: a bend list, with a row for each bend, or an order list, with one for each part.
import unicode
import ./column_titles { Column }
import ./csv_cells
import ./fields { Field }
import ./headings
import ./lines
import ./marks { merged_mark }
import ./quantities { Quantity }

// What a title leaves unread: its whole column, or just the number in a quantity's title. A table
// can't show whether that number counts columns or pieces.
pub type Unread = column(title: Text) | number(title: Text)

type Separator = character(Ascii) | wide_space

// A row needs `needed_cells`, and may leave out any columns after those.
pub type Header { separator: Separator, columns: List<Column>, needed_cells: Int }

// `name` is empty if the row has none, or a ditto mark. A short row leaves out its last cells.
pub data Row {
  name: Text = "",
  values: List<(Field, Text)> = [],
  quantities: List<Quantity> = [],
  untitled_values: Size = 0,
  has_margin_value: Bool = false,
  shares_bend: Bool = false,  // its name and bend are those of the row above, by merged cells
  is_short: Bool,
}

const separators: List<Separator> =
  csv_cells.separators.map(mark => Separator.character(mark)) + [Separator.wide_space]

// U+3003 is Unicode's own ditto mark.
const ditto_marks: List<Text> = ["\"", "“", "”", "''", "\u{3003}", "ditto"]

// Reads the line as a header, if it names at least three of a bend's fields. The rows under one
// that lacks a field are then reported as unreadable, rather than missed.
pub fn header(line: Str) -> Header? {
  for separator in separators {
    titles = separator.split(line)
    if titles.size < 3 { continue }
    columns = column_titles.columns_for(titles)
    if columns.count(column => column is :value(_)) < 3 { continue }
    if has_labeled_numbers(columns) { return none }
    last_needed =
      columns.find_last_where(column => column is :part | :value(_)) else panic("three are values")
    return Header {
      separator,
      columns: columns.map(column_titles.with_number),
      needed_cells: last_needed + 1,
    }
  }

  none
}

// Reads the line as an order list's header, if it has part and quantity columns, but too few fields
// for a bend list.
pub fn order_header(line: Str) -> Header? {
  if not quantities.could_have_label(line) { return none }

  // A heading may have a cell for each label and each value, as in "Part:  Lid  Qty:  5".
  if headings.read(unicode.trim(line)) is not none and not line.trim().ends_with(":") {
    return none
  }

  for separator in separators {
    titles = separator.split(line)
    var columns = column_titles.columns_for(titles)
    last_name = columns.find_last_where(column => column is :part) else continue
    first_quantity = columns.find_where(column => column is :quantity(_)) else continue
    if columns.count(column => column is :value(_)) >= 3 { return none }
    for at, title in titles {
      if columns[at] is :value(_) { columns[at] = :other(title) }
    }

    return Header { separator, columns, needed_cells: max(last_name, first_quantity) + 1 }
  }

  none
}

pub fn any_header(line: Str) -> Header? { header(line) else order_header(line) }

// A quick test, which rules out most lines.
pub fn could_have_titles(line: Str) -> Bool {
  lower = line.lower_ascii()
  Field.all.any(field => lower.contains(field.name)) or quantities.could_have_label(lower)
}

// A bend may have a cell for each label and each value. One number could be a column's title, such
// as a quantity.
fn has_labeled_numbers(columns: [Column]) -> Bool {
  var count = 0
  for at in 1..columns.size {
    if columns[at - 1] is :value(_)
        and columns[at] is :other(title)
        and title.trim_prefix(".").get(0) is some('0'..='9') {
      count += 1
    }
  }

  count >= 2
}

fn Separator.split(self, line: Str, has_dittos: Bool = false) -> List<Text> {
  match self {
    :wide_space => line.trim()
      .split_text("  ")
      .filter(cell => not cell.is_blank())
      .map(cell => Text(cell.trim()))
    :character(mark) => csv_cells.split(line, mark, has_dittos)
  }
}

pub fn Header.is_split_by(self, mark: Ascii) -> Bool { @separator == :character(mark) }

pub fn Header.has_names(self) -> Bool { @columns.has(:part) }

pub fn Header.first_name_at(self) -> Int? { @columns.find(:part) }

pub fn Header.is_bend_list(self) -> Bool { @columns.any(column => column is :value(_)) }

pub fn Header.width(self) -> Size { @columns.size }

pub fn Header.fits(self, cell_count: Int) -> Bool { @needed_cells <= cell_count <= @columns.size }

pub fn Header.unread_titles(self) -> List<Unread> {
  @columns.filter_map(column => match column {
    :other(title) => Unread.column(title)
    :quantity(title) if lines.has_digit(title) => Unread.number(title)
    else => none
  })
}

pub fn Header.cell_count(self, line: Str) -> Int { @cells(line).size }

// CSV would take a bare `"` for the start of a quoted cell, and run that on to the row's next ditto
// mark. So it's a ditto mark, unless the row then has too many cells.
fn Header.cells(self, line: Str) -> List<Text> {
  with_dittos = @separator.split(line, has_dittos: true)
  if with_dittos.size <= @columns.size { with_dittos } else { @separator.split(line) }
}

fn is_ditto(cell: Str) -> Bool {
  text = unicode.trim(cell)
  ditto_marks.any(mark => text.equals_no_case_ascii(mark))
}

// Reads the line as a row, if its cells line up with the columns.
pub fn Header.row(self, line: Str) -> Row? {
  cells = @cells(line)
  if not @fits(cells.size) { return none }

  var names = List<Text>(), row = Row { is_short: cells.size < @columns.size }
  for at, cell in cells {
    match @columns[at] {
      :part => if cell != "" and not is_ditto(cell) { names.push(cell) }
      :quantity(_) => if cell != "" and not is_ditto(cell) {
        row.quantities.push(quantities.read(cell))
      }
      :value(field) | :numbered(field) => row.values.push((field, cell))
      :untitled => if not csv_cells.is_empty(cell) { row.untitled_values += 1 }
      :margin => if not csv_cells.is_empty(cell) { row.has_margin_value = true }
      :other(_) => {}  // Its title gives a warning.
    }
  }

  row.name = names.join(" ")
  row.shares_bend = line.contains(merged_mark)
    and names.is_empty()
    and row.values.all(((_, cell)) => cell == merged_mark)
  row
}

// `own` are a row's cells, with those that are merged down into it left empty. If they have no name
// or bend's value, this returns cells that read as a row that `shares_bend`.
pub fn Header.row_without_bend(self, own: [Text]) -> List<Text>? {
  if not @is_bend_list() or own.size > @columns.size { return none }
  var cells = copy own
  cells.grow_to(@columns.size, "")
  for at, edit cell in cells {
    match @columns[at] {
      :part => if cell != "" and not is_ditto(cell) { return none }
      :value(_) | :numbered(_) => if cell == "" { cell = merged_mark } else { return none }
      else => {}
    }
  }

  cells
}

// Whether the row's first bend can be read, or in an order list, one of its quantities.
pub fn Row.is_readable(self) -> Bool {
  if @values.is_empty() { return @quantities.any(given => given is :breaks(_)) }
  _ = fields.read_bend(@first_values()) catch _ { return false }
  true
}

// Returns the values of the row's first bend, without any further ones for the same fields.
fn Row.first_values(self) -> List<(Field, Text)> {
  Field.all.filter_map(
    wanted => @values.first_where(((field, cell)) => field == wanted and cell != "")
  )
}
