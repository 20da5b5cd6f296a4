// Recovers the lines that a customer typed from the forms in which mail programs send them.
import html
import unicode
import ./csv_cells { on_one_line }
import ./grids { Grids }
import ./marks { strike_mark }
import ./quantities
import ./replies
import ./strikes { Strikes }

// Joins the lines that a mail program wrapped, in format=flowed text (RFC 3676). Those end in a
// space, which is the program's own if `drops_space` is set.
pub fn from_flowed(text: Str, drops_space: Bool) -> Text {
  var joined = "", is_wrapped = false
  all = text.lines()
  for at, stuffed in all {
    // Quoted text isn't read, so it's only kept apart from the rest.
    is_quoted = stuffed.starts_with(">")
    if is_wrapped and is_quoted { joined.add("\n") }

    line = stuffed.trim_prefix(" ")
    is_wrapped =
      line.ends_with(" ") and line != "-- " and not is_quoted and not borders_mark(all, at)
    joined.add(if is_wrapped and drops_space { line.trim_suffix(" ") } else { line })
    if not is_wrapped { joined.add("\n") }
  }

  joined
}

// A mark of earlier mail has to keep its own line, even if it or the line above ends in a space.
fn borders_mark(all: [Str], at: Int) -> Bool {
  replies.begins_earlier_mail(all, at) or replies.begins_earlier_mail(all, at + 1)
}

// Returns a page's text, with tabs between a table's cells and ">" before quoted lines. Each value
// that's struck out or hidden has `strike_mark` before it, and so has a raised digit that would
// join a number.
pub fn from_html(source: Str) -> Text {
  var page = Page {}
  for token in html.tokenizer(source) {
    match token {
      :start(tag) => page.open(tag)
      :end(name) => page.close(name)
      :text(text) => page.add_text(text)
      :comment(_) => {}
    }
  }

  page.end_row()
  page.done
}

type Element =
  | inline_text
  | block
  | paragraph
  | line_break
  | cell
  | rows
  | quotation
  | verbatim
  | unseen

table element_for(name: Str) -> Element {
  "div" or "li" or "ul" or "ol" or "dl" or "dt" or "dd" or "hr" => :block
  "address" or "article" or "aside" or "footer" or "header" or "main" or "nav" or "section" => :block
  "caption" or "center" or "details" or "summary" or "figure" or "figcaption" => :block
  "fieldset" or "form" or "legend" => :block
  "p" or "h1" or "h2" or "h3" or "h4" or "h5" or "h6" => :paragraph
  "br"                             => :line_break
  "td" or "th"                     => :cell
  "tr" or "table"                  => :rows
  "blockquote"                     => :quotation
  "pre"                            => :verbatim
  "style" or "script" or "title"   => :unseen
  else                             => :inline_text
}

// Text collects in `pending` until it's known whether that's a cell in a row of data, or just
// lines.
type Page {
  done: Text = "",
  pending: Text = "",
  cells: List<Text> = [],  // the row's earlier cells
  is_in_row: Bool = false,
  grids: Grids = Grids(),
  quote_depth: Int = 0,
  is_verbatim: Bool = false,
  is_unseen: Bool = false,
  strikes: Strikes = Strikes(),
  is_marked: Bool = false,  // the text ends in a value that has its mark
}

fn Page.open(edit self, tag: html.Tag) {
  @strikes.open(tag)
  element = element_for(tag.name)
  if element is not :inline_text { @is_marked = false }
  match element {
    :block | :paragraph => @end_line()
    :line_break => @pending.add("\n")
    :cell => @start_cell()
    :rows => @end_row()
    :quotation => {
      @end_row()
      @quote_depth += 1
    }
    :verbatim => {
      @end_line()
      @is_verbatim = true
    }
    :unseen => @is_unseen = true
    :inline_text => {}
  }

  @grids.open(tag)
}

fn Page.close(edit self, name: Str) {
  @strikes.close(name)
  element = element_for(name)
  if element is not :inline_text { @is_marked = false }
  match element {
    :block => @end_line()
    :paragraph => {
      // A mail's header may have a paragraph for each line, and "Sent:" has to follow directly.
      is_sender = unicode.trim(marks.without_strikes(@last_line())).starts_with("From:")
      @end_line()
      if not is_sender { @pending.add("\n") }
    }
    :rows => @end_row()
    :quotation => {
      @end_row()
      if @quote_depth > 0 { @quote_depth -= 1 }
    }
    :verbatim => {
      @end_line()
      @is_verbatim = false
    }
    :unseen => @is_unseen = false
    :line_break | :cell | :inline_text => {}
  }

  @grids.close(name)
}

fn Page.add_text(edit self, text: Str) {
  if @is_unseen { return @strikes.add_style_sheet(text) }
  (is_struck, is_raised) = (@strikes.is_struck(), @strikes.is_raised())
  for c in text.chars {
    joins_number = is_raised and c is '0'..='9' and @pending.bytes.last() is some('0'..='9')
    if is_struck or joins_number { @mark_struck(c) } else { @is_marked = false }
    if @is_verbatim or c is not ' ' | '\t' | '\r' | '\n' {
      @pending.push_char(c)
    } else if not @is_at_line_start() and not @pending.ends_with(" ") {
      @pending.add(" ")
    }
  }
}

// Each value gets its own mark, since a struck row may begin with a column that isn't read.
fn Page.mark_struck(edit self, next: Char) {
  if next.is_space() {
    if next != ' ' or @pending.ends_with(" ") { @is_marked = false }
  } else {
    if not @is_marked { @pending.add(strike_mark) }
    @is_marked = not csv_cells.is_separator(next)
  }
}

fn Page.is_at_line_start(self) -> Bool { @pending.is_empty() or @pending.ends_with("\n") }

fn Page.last_line(self) -> Str {
  text = @pending.trim_suffix("\n")
  text.cut_last('\n').1 else text
}

fn Page.end_line(edit self) {
  if not @is_at_line_start() { @pending.add("\n") }
}

fn Page.start_cell(edit self) {
  if @is_in_row { @cells.push(replace(edit @pending, "")) } else { @end_row() }
  @is_in_row = true
}

// A narrow row with little in it is likely to be a page's layout, so the lines in its cells are
// kept. But an order list may have just two columns.
fn Page.end_row(edit self) {
  @cells.push(replace(edit @pending, ""))
  is_data = @cells.size >= 5 or @cells.count(cell => not csv_cells.is_empty(cell)) >= 3
  placed = if @is_in_row { @grids.place(@cells) } else { none }
  shown = placed
    else if is_data or @grids.is_order_row(@cells) or is_labeled_line(@cells) {
      on_one_line(@cells)
    } else {
      @cells
    }

  for line in shown.join("\t").lines() {
    @done.add(if @quote_depth > 0 { "> {line}\n" } else { "{line}\n" })
  }

  @cells.clear()
  @is_in_row = false
}

// Whether a row is just a label and its value, such as "From:" and "Ann".
fn is_labeled_line(cells: [Text]) -> Bool {
  [label, _] = cells else return false
  text = unicode.trim(label)
  (text.ends_with(":") or quantities.is_label(marks.without_strikes(text)))
    and cells.all(cell => not unicode.trim(cell).has('\n'))
}
