// Follows a page's tables and their headers, to tell an order list's rows, and to put each cell
// under its title when cells are merged. A table with no header is taken for a page's layout.
import html
import unicode
import ./csv_cells { on_one_line }
import ./marks
import ./quantities
import ./tables { Header }

// How many rows and columns a cell covers.
data Span { height: Int, width: Int }

// A header's cell has no `text`, since it only takes up room in any rows below.
data Cell { column: Int, end: Int, last_row: Int, text: Text? }

// `columns` are where its cells begin, and `end` is where the last one ends.
data Titles { header: Header, columns: List<Int>, name_column: Int?, end: Int }

type Grid {
  titles: Titles? = none,
  merged: List<Cell> = [],  // those from earlier rows, from left to right
  row: Int = 0,
  spans: List<Span> = [],  // one for each of the row's own cells
  is_in_row: Bool = false,
  is_placed: Bool = false,  // a table inside a cell has already broken off the row
  is_group_ended: Bool = false,
}

pub type Grids {
  current: Grid = Grid {},
  outer: List<Grid> = [],
  bend_header: Header? = none,  // the latest, whose rows may be in a table of their own
  order_width: Size? = none,    // the cells in an order list's header, until a table begins or ends
}

// These are HTML's own limits.
const max_height = 65534
const max_width = 1000

pub fn Grids.new() -> Grids { Grids {} }

pub fn Grids.open(edit self, tag: html.Tag) {
  match tag.name {
    "table" => {
      @outer.push(replace(edit @current, Grid {}))
      @order_width = none
    }
    "thead" | "tbody" | "tfoot" => @current.is_group_ended = true
    "tr" => @current.start_row()
    "td" | "th" => {
      if not @current.is_in_row { @current.start_row() }
      @current.spans.push(span_of(tag))
    }
    else => {}
  }
}

pub fn Grids.close(edit self, name: Str) {
  match name {
    "table" => {
      @current = @outer.pop() else Grid {}
      @order_width = none
    }
    "thead" | "tbody" | "tfoot" => @current.is_group_ended = true
    "tr" => @current.is_in_row = false
    else => {}
  }
}

// A rowspan of 0 covers the rest of its group of rows.
fn span_of(tag: html.Tag) -> Span {
  height = count_in(tag.get("rowspan"), max_height)
  width = count_in(tag.get("colspan"), max_width)
  Span { height: if height == 0 { max_height } else { height }, width: max(width, 1) }
}

// As in a browser, whatever follows the digits is ignored.
fn count_in(attribute: Str?, most: Int) -> Int {
  written = attribute else return 1
  (digits, _) = unicode.split_prefix_where(written.trim().trim_prefix("+"), c => c is '0'..='9')
  if digits.is_empty() { 1 } else { min(digits.to_int() else most, most) }
}

fn Grid.start_row(edit self) {
  if @is_group_ended { @merged.clear() }
  @row += 1
  @is_in_row = true
  @is_placed = false
  @is_group_ended = false
}

// Takes the cells that were opened since the last call. Returns them as their table shows them,
// each on one line, or none if merged cells make no difference.
pub fn Grids.place(edit self, texts: [Text]) -> List<Text>? {
  found = @read_header(texts)
  edit grid = @current
  spans = replace(edit grid.spans, [])
  if replace(edit grid.is_placed, true) { return none }
  grid.merged.retain(cell => cell.last_row >= grid.row)

  if found is some(header) {
    titles = grid.laid_out(texts, spans)
    if header.is_bend_list() { @bend_header = header }
    grid.titles = titles_of(header, titles)
    grid.keep_merged(titles)
    for edit cell in grid.merged { cell.text = none }
    return none
  }

  if grid.titles is none {
    header = try @bend_header
    if header.width() != texts.size { return none }
    grid.titles = titles_of(header, grid.laid_out(texts, spans))
  }

  if grid.merged.is_empty() and spans.all(span => span == Span { height: 1, width: 1 }) {
    return none
  }

  own = grid.laid_out(on_one_line(texts), spans)
  placed = grid.placed(own)
  grid.keep_merged(own)
  placed
}

// Reads a row as either kind of header, even if it's struck out, and returns it if each cell is one
// title. Less is asked before a narrow row sets `order_width`, since that moves no cell.
fn Grids.read_header(edit self, texts: [Text]) -> Header? {
  if not tables.could_have_titles(marks.without_strikes(texts.join(" "))) { return none }
  line = marks.without_strikes(on_one_line(texts).join("\t"))
  if 2 <= texts.size < 5
      and texts.any(text => quantities.could_have_label(text))
      and tables.order_header(line) is not none {
    @order_width = texts.size
  }

  header = try tables.any_header(line)
  if header.is_split_by('\t') and header.width() == texts.size { header } else { none }
}

pub fn Grids.is_order_row(self, texts: [Text]) -> Bool { @order_width == texts.size }

fn titles_of(header: Header, cells: [Cell]) -> Titles {
  Titles {
    header,
    columns: cells.map(cell => cell.column),
    name_column: header.first_name_at().map(at => cells[at].column),
    end: cells[cells.size - 1].end,
  }
}

// Each of a row's own cells takes the next column that no merged cell covers.
fn Grid.laid_out(self, texts: [Text], spans: [Span]) -> List<Cell> {
  var own = List<Cell>(), column = 0, passed = 0
  for at, span in spans {
    while @merged.get(passed) is some(cell) and cell.column <= column {
      column = max(column, cell.end)
      passed += 1
    }

    end = column + span.width
    own.push(Cell { column, end, last_row: @row + span.height - 1, text: texts[at] })
    column = end
  }

  own
}

// A cell that's beyond the titles moves none that's under them.
fn Grid.keep_merged(edit self, own: [Cell]) {
  end = @titles?.end else return
  @merged += own.filter(cell => cell.last_row > @row and cell.column < end)
  @merged.sort_by_int(cell => cell.column)
}

fn Grid.placed(self, own: [Cell]) -> List<Text>? {
  titles = try @titles
  covering = @merged.filter(cell => cell.text is not none)
  if covering.is_empty() and own.all(cell => cell.last_row == @row) {
    // A total, or a second row of titles, isn't filled out to a row.
    may_be_other_text = own.any(cell => titles.is_across_names(cell)) or not @merged.is_empty()
    if may_be_other_text and not titles.header.fits(own.size) { return none }
  }

  if not covering.is_empty() {
    blanks = covering.map(cell => Cell { ..cell, text: "" })
    if titles.header.row_without_bend(titles.lined_up(own + blanks)) is some(row) { return row }
  }

  titles.lined_up(own + covering)
}

fn Titles.is_across_names(self, cell: Cell) -> Bool {
  at = @name_column else return false
  cell.end - cell.column > 1 and cell.column <= at < cell.end
}

// Returns the cells' texts in order, with an empty one for each title that's skipped. A row with a
// cell for each title skips none, though a word processor may have drawn its edges a little off.
fn Titles.lined_up(self, cells: [Cell]) -> List<Text> {
  var texts = List<Text>()
  for cell in cells.sorted_by(cell => cell.column) {
    under = @columns.partition_point(column => column <= cell.column) - 1
    if cells.size < @columns.size and texts.size < under { texts.grow_to(under, "") }
    texts.push(cell.text else "")
  }

  texts
}
