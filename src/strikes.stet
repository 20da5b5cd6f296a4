// Follows a page's tags, to tell which of its text is struck out or raised. Hidden text counts as
// struck out.
import html
import html/appearance { StyleSheet }

data OpenElement { name: Text, is_struck: Bool, is_raised: Bool }

pub type Strikes {
  sheet: StyleSheet? = none,  // none until one strikes something out
  open_elements: List<OpenElement> = [],
  open_counts: Map<Text, Int> = Map(),  // so that a stray end tag needs no search
}

pub fn Strikes.new() -> Strikes { Strikes {} }

pub fn Strikes.is_struck(self) -> Bool { @open_elements.last()?.is_struck else false }

pub fn Strikes.is_raised(self) -> Bool { @open_elements.last()?.is_raised else false }

// A spreadsheet strikes a cell out by a class.
pub fn Strikes.add_style_sheet(edit self, css: Str) {
  if not has_line_through(css) { return }
  var sheet = @sheet.take() else StyleSheet()
  sheet.add(css)
  @sheet = sheet
}

pub fn Strikes.open(edit self, tag: html.Tag) {
  if html.is_void(tag.name) { return }
  while @open_elements.last() is some(last) and is_ended_by(last.name, tag.name) { _ = @pop() }

  is_struck = @is_struck()
    or tag.name is "s" | "del" | "strike"
    or tag.get("hidden") is not none
    or tag.get("style") is some(style) and (has_line_through(style) or has_display_none(style))
    or @sheet is some(sheet) and sheet.style_for(tag.name, tag.get("class") else "").is_struck
  @push(OpenElement { name: tag.name, is_struck, is_raised: @is_raised() or tag.name == "sup" })
}

pub fn Strikes.close(edit self, name: Str) {
  if (@open_counts.get(name) else 0) == 0 { return }

  // As in a browser, an <s> that's left open runs on, but not out of a table's cell.
  var left_open: OpenElement? = none
  loop {
    ended = @pop()
    if ended.name == name { break }
    if ended.name is "s" | "strike" { left_open = ended }
  }

  if left_open is some(element) and name is not "td" | "th" | "tr" | "table" { @push(element) }
}

// These elements need no end tag before the next of their kind.
table is_ended_by(open: Str, next: Str) -> Bool {
  "p"          | "p" or "li" or "td" or "th" or "tr" => true
  "li"         | "li"                                => true
  "td" or "th" | "td" or "th" or "tr"                => true
  "tr"         | "tr"                                => true
  _            | _                                   => false
}

fn has_line_through(css: Str) -> Bool { css.lower_ascii().contains("line-through") }

// Outlook gives every cell a long style, so few of them are read in full.
fn has_display_none(style: Str) -> Bool {
  style.lower_ascii().contains("display")
    and appearance.read_style(style, none).is_displayed == false
}

fn Strikes.push(edit self, take element: OpenElement) {
  @open_counts.get_or_insert(element.name, 0) += 1
  @open_elements.push(element)
}

fn Strikes.pop(edit self) -> OpenElement {
  element = @open_elements.pop() else panic("an element is open")
  @open_counts[element.name] -= 1
  element
}
