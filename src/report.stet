// Lays out a quote as text. A customer's words only reach it through `unicode.format_table`, which
// replaces control characters, so they can't forge a line or take over the terminal.
import unicode
import ./bends { Part, untitled_reason }
import ./mail { Request }
import ./marks { quoted }
import ./quantities { Breaks }
import ./quote { Group, Quote, Reason, Subtotal }
import ./shop { Shop }

type Rows = List<List<Text>>

pub fn text(
  number: Int,
  shop: Shop,
  request: Request,
  quote: Quote,
  has_subtotals: Bool = false,
) -> Text {
  is_incomplete = not quote.unreadable.is_empty()
  option_count = quote.option_count()
  var sections = List<Text>()
  sections.push(section("Quote {number}", heading_rows(request)))
  sections.push(section("Setups", quote.setups.map(at => setup_row(shop, at)), [
    :left,
    :left,
    :right,
  ]))

  subtotals: List<Subtotal> = if has_subtotals { quote.subtotals(shop) } else { [] }
  for at, group in quote.groups {
    var rows = part_rows(request.parts, group, option_count)
    if has_subtotals { rows += subtotal_rows(subtotals[at]) }
    names = group.stations.map(station => shop.stations[station].name).join(" + ")
    sections.push(section("Group {at + 1}: {names}", rows, name_and_figures(option_count + 1)))
  }

  sections.push(section("Unreadable parts", quote.unreadable.map(unreadable => {
    part = request.parts[unreadable.position]
    [shown_name(part), explanation(shop, part, unreadable.reason)]
  })))

  sections.push(section("Warnings", warnings(request, quote).map(warning => [warning])))
  title = if is_incomplete { "Time, without the unreadable parts" } else { "Time" }
  sections.push(section(title, time_rows(quote, option_count), name_and_figures(option_count)))
  sections.join("")
}

// Returns the request's own warnings, and then one for each part that may lack its quantity.
pub fn warnings(request: Request, quote: Quote) -> List<Text> {
  has_quantities = quote.groups.any(group => group.parts.any(quoted => quoted.breaks is not none))
  var doubtful = List<Size>()
  for group in quote.groups {
    for quoted in group.parts {
      name = request.parts[quoted.position].name
      if quoted.breaks is none and (has_quantities or quantities.could_end_name(name)) {
        doubtful.push(quoted.position)
      }
    }
  }

  request.warnings + doubtful.sorted()
    .map(at => "{quoted(request.parts[at].name)} has no quantity, and is timed as one piece")
}

fn name_and_figures(figure_count: Size) -> List<unicode.Align> {
  [unicode.Align.left] + List.filled(figure_count, unicode.Align.right)
}

// A section with no rows is left out.
fn section(title: Str, rows: Rows, alignments: [unicode.Align] = []) -> Text {
  if rows.is_empty() { return "" }
  cells: Rows = rows.map(row => row.map(cell => without_tabs(cell)))
  indented = unicode.format_table(cells, alignments).lines().map(line => "  {line}\n")
  "{title}\n{indented.join("")}"
}

// Tabs part a pasted table's cells and fold a long header, so they aren't shown as damage.
fn without_tabs(words: Str) -> Text { words.replace("\t", " ") }

fn heading_rows(request: Request) -> Rows {
  [("From", request.sender), ("Subject", request.subject), ("Date", request.date)].map(
    ((label, value)) => [label, if value.is_empty() { "(none)" } else { value }]
  )
}

fn setup_row(shop: Shop, at: Size) -> List<Text> {
  station = shop.stations[at]
  [station.name, "punch {station.punch}, die {station.die}", "{station.setup_seconds} s"]
}

fn part_rows(parts: [Part], group: Group, option_count: Size) -> Rows {
  group.parts.map(quoted => {
    part = parts[quoted.position]
    pieces = if quoted.breaks is some(breaks) { "{shown_pieces(breaks)} x " } else { "" }
    product = "{pieces}{part.bends.size.with_noun("bend", "bends")} x {quoted.rate} s"
    [shown_name(part), product] + List.filled_by(option_count, at => "{quoted.seconds(at)} s")
  })
}

fn subtotal_rows(subtotal: Subtotal) -> Rows {
  [
    ["Setup", ""] + subtotal.seconds.map(_ => "{subtotal.setup_seconds} s"),
    ["Subtotal", ""] + subtotal.seconds.map(seconds => "{seconds} s"),
  ]
}

fn shown_pieces(breaks: Breaks) -> Text {
  if breaks[..] is [1] { "1 pc" } else { "{breaks.map(pieces => "{pieces}").join("/")} pcs" }
}

// Every row is padded to the longest name, so one huge name could otherwise fill the disk.
fn shown_name(part: Part) -> Text { unicode.truncate(without_tabs(part.name), 100) }

fn time_rows(quote: Quote, option_count: Size) -> Rows {
  [
    ["Setup"] + List.filled(option_count, "{quote.setup_seconds} s"),
    ["Bending"] + List.filled_by(option_count, at => "{quote.bending_seconds(at)} s"),
    ["Total"] + List.filled_by(option_count, at => "{quote.total_seconds(at)} s"),
    ["Rounded up"] + List.filled_by(option_count, at => "{quote.total_minutes(at)} min"),
  ]
}

fn explanation(shop: Shop, part: Part, reason: Reason) -> Text {
  match reason {
    :flawed(flaw) => flaw
    :untitled_value => untitled_reason
    :unreadable_quantity(written) => "its quantity {quoted(written)} can't be read"
    :different_quantities => "it's given different quantities"
    :no_bends => "no bends were found for it"
    :mixed_thickness => "its bends give different thicknesses"
    :no_rate => "there's no rate for {short(part.bends[0].thickness)} mm"
    :no_station(at) => {
      bend = part.bends[at]
      tools = "punch {bend.punch} and die {bend.die}"
      if shop.stations.any(station => station.has_tools_for(bend)) {
        "bend {at + 1}: no station makes {short(bend.angle)}° in {short(bend.thickness)} mm with {tools}"
      } else {
        "bend {at + 1}: no station has {tools}"
      }
    }
  }
}

fn short<D: Decimal>(number: D) -> Text { number.text().without_trailing_zeros() }
