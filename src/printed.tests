// Reads the tool's output back, as the estimator would. A line that it doesn't expect fails the
// test.

pub data PrintedSetup { station: Text, tools: Text, seconds: Int }
pub data PrintedPart { name: Text, pieces: Text?, bend_count: Int, rate: Int, seconds: List<Int> }
pub data PrintedGroup { stations: List<Text>, parts: List<PrintedPart>, sums: List<List<Text>> }

pub data PrintedQuote {
  title: Text,
  heading: List<List<Text>>,
  setups: List<PrintedSetup> = [],
  groups: List<PrintedGroup> = [],
  unreadable_names: List<Text> = [],
  warnings: List<Text> = [],
  time_title: Text,
  times: List<List<Text>>,
}

data Section { title: Text, rows: List<List<Text>> = [] }

pub fn read_quotes(output: Str) -> List<PrintedQuote> {
  if output.is_empty() { [] } else { output.split_text("\n\n").map(text => read_quote(text)) }
}

fn read_quote(text: Str) -> PrintedQuote {
  sections = read_sections(text)
  (first, last) = (sections[0], sections[sections.size - 1])
  var quote = PrintedQuote {
    title: first.title,
    heading: first.rows,
    time_title: last.title,
    times: last.rows,
  }

  for Section { title, rows } in sections[1..sections.size - 1] {
    if title == "Setups" {
      quote.setups += rows.map(row => read_setup(row))
    } else if title.strip_prefix("Group {quote.groups.size + 1}: ") is some(names) {
      stations = names.split_text(" + ").map(name => Text(name))
      end = rows.find_where(row => not row[1].contains(" x ")) else rows.size
      parts = rows[..end].map(row => read_part(row))
      quote.groups.push(PrintedGroup { stations, parts, sums: rows[end..] })
    } else if title == "Unreadable parts" {
      expect rows.all(row => row.size == 2)
      quote.unreadable_names += rows.map(row => row[0])
    } else {
      expect title == "Warnings"
      quote.warnings += rows.map(row => row.join("  "))
    }
  }

  quote
}

// A section's rows are indented, with two or more spaces between their cells.
fn read_sections(text: Str) -> List<Section> {
  var sections = List<Section>()
  for line in text.lines() {
    if line.starts_with("  ") {
      cells = line.split_text("  ").filter(cell => cell != "").map(cell => Text(cell.trim()))
      sections[sections.size - 1].rows.push(cells)
    } else {
      sections.push(Section { title: line })
    }
  }

  sections
}

fn read_setup(row: [Text]) -> PrintedSetup {
  [station, tools, time] = row else panic("a setup has three cells")
  PrintedSetup { station, tools, seconds: read_seconds(time) }
}

fn read_part(row: [Text]) -> PrintedPart {
  [name, product, ..] = row else panic("a part has a name and a product")
  factors = product.split_text(" x ").map(factor => Text(factor))
  [.., bends, rate] = factors else panic("a part has a rate")
  expect factors.size <= 3
  pieces: Text? = if factors.size == 3 { factors[0] } else { none }
  bend_count = bends.trim_suffix(" bends").trim_suffix(" bend").to_int() else panic("a count")
  seconds = row[2..].map(time => read_seconds(time))
  PrintedPart { name, pieces, bend_count, rate: read_seconds(rate), seconds }
}

fn read_seconds(time: Str) -> Int { time.strip_suffix(" s")?.to_int() else panic("a time") }
