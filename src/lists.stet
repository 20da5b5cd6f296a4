// Finds the bend lists in one text. A line that could be a bend is never just skipped, since its
// part would then be quoted too low.
import unicode
import ./bend_lines
import ./bends { Part, untitled_reason }
import ./broken_rows
import ./fields
import ./findings { Findings }
import ./gaps { Gap }
import ./headings { Heading }
import ./line_kinds
import ./lines
import ./loose { LooseLines }
import ./marks { merged_mark, quoted }
import ./open_tables { BendTable, OrderList }
import ./part_names { name_key, unnamed }
import ./quantities
import ./quantity_lines
import ./tables { Header, Row }

// The part that was named last. A note under its heading may have five values, but with no bend
// below, that may be a signature.
data Current { at: Size, has_five_value_note: Bool = false }

type Reader {
  found: Findings = Findings {},
  current: Current? = none,
  latest_table: BendTable? = none,
  gap: Gap = :other_text,
  // Only blank lines and quantities have come since a bend with no name, or a line that may be one.
  follows_bend: Bool = false,
  loose_lines: LooseLines = LooseLines(),  // those since the last line of a list
  has_warned_of_margin: Bool = false,      // since the latest header of either kind
  saw_quoted_list: Bool = false,
}

// Whether the line could be a bend wherever it stands, whatever notes or blank lines are above it.
// A quotation, a table's header, a heading and a quantity aren't, though they may look like one.
// Nor is a row that shares the bend above it.
spec fn looks_like_bend(untrimmed: Str) -> Bool {
  line = unicode.trim(untrimmed)
  lines.has_digit(line)
    and not line.starts_with(">")
    and not untrimmed.contains(merged_mark)
    and tables.header(untrimmed) is none
    and not begins_order_list(untrimmed)
    and not quantity_lines.is_readable(line)
    and (bend_lines.values_in(line) is not none
      or headings.read_unless_bend(line) is none and bend_lines.could_be_bend(line, false))
}

spec fn begins_order_list(line: Str) -> Bool { tables.order_header(line) is not none }

spec fn bend_count(parts: [Part]) -> Int { parts.sum(part => part.bends.size) }

spec fn has_flaw(part: Part) -> Bool {
  part.flaw is not none or any given in part.quantities { given is :unreadable(_) }
}

spec fn has_flaw_at(parts: [Part], at: Size) -> Bool { at < parts.size and has_flaw(parts[at]) }

// Whether the part at this position will be unreadable, once its table has ended.
spec fn Reader.has_refused(self, at: Size) -> Bool {
  has_flaw_at(@found.parts, at)
    or @latest_table is some(latest)
      and latest.flaw is not none
      and any _, position in latest.parts { position == at }
}

// Whether each part that a bend here could belong to is refused. If there's none, there's a
// warning.
spec fn Reader.has_refused_owners(self) -> Bool {
  has_flawed_rows =
    @latest_table is some(latest) and latest.is_in_named_rows and latest.flaw is not none
  @current is some(current) and has_flaw_at(@found.parts, current.at)
    or (has_flawed_rows or @current is none) and @found.warnings.size > 0
}

// Whether a step has undone no refusal, and left no fewer bends or warnings.
spec fn Reader.keeps(self, earlier: Reader) -> Bool {
  bend_count(@found.parts) >= bend_count(earlier.found.parts)
    and @found.warnings.size >= earlier.found.warnings.size
    and every at: Size {
      if earlier.has_refused(at) { @has_refused(at) }
    }
}

spec fn Reader.is_order_row(self, line: Str) -> Bool {
  @gap is :order_list(order) and order.row_in(line) is not none
}

spec fn Reader.accounts_for_bend(self, earlier: Reader) -> Bool {
  bend_count(@found.parts) == bend_count(earlier.found.parts) + 1 or @has_refused_owners()
}

pub fn read(text: Str) -> Findings {
  // A text that's read without a flaw or a warning has a bend for each line that looks like one.
  // An order list's row may look like one too, so for a text with those there's `add_line`'s claim.
  claim if in_whole_rows(text).parts('\n').count(line => begins_order_list(line)) == 0
      and result.warnings.size == 0
      and every part in result.parts { not has_flaw(part) } {
    bend_count(result.parts) >= in_whole_rows(text).parts('\n').count(line => looks_like_bend(line))
  }

  var reader = Reader {}
  tidied = in_whole_rows(text)
  for line in tidied.split('\n') {
    // An order list is only begun by its header.
    invariant Int(reader.gap is :order_list(_))
        + _rest.remaining().count(other => begins_order_list(other))
      <= tidied.parts('\n').count(other => begins_order_list(other))

    // Until there's a warning or a refusal, each such line that's done has added a bend.
    invariant tidied.parts('\n').count(other => begins_order_list(other)) > 0
      or reader.found.warnings.size > 0
      or (any at: Size { reader.has_refused(at) })
      or bend_count(reader.found.parts) + _rest.remaining().count(other => looks_like_bend(other))
        >= tidied.parts('\n').count(other => looks_like_bend(other))

    reader.add_line(line)
  }

  reader.end_table()
  if reader.saw_quoted_list { reader.warn("a bend list in quoted text (>) wasn't read") }
  reader.found
}

fn in_whole_rows(text: Str) -> Text { broken_rows.joined(lines.tidy(text)) }

fn Reader.add_line(edit self, untrimmed: Str) {
  // Such a line is never just skipped, and nothing that comes later undoes a refusal.
  claim if looks_like_bend(untrimmed) and not (old self).is_order_row(untrimmed) {
    @accounts_for_bend(old self)
  }

  claim @keeps(old self)
  claim if @gap is :order_list(_) {
    (old self).gap is :order_list(_) or begins_order_list(untrimmed)
  }

  line = unicode.trim(untrimmed)
  kind = line_kinds.kind_of(untrimmed, @gap, @latest_table, @takes_quantity())
  if kind is :signature | :rule | :quotation | :header(_) | :order_header(_) {
    @follows_bend = false
  }

  match kind {
    :blank | :signature => if @gap is :nothing { @gap = :blank_lines }
    :empty_row | :rule => {}
    :quotation => @add_quoted_line(line)
    :header(header) => @start_table(header)
    :order_header(header) => @start_order_list(header)
    :quantity(written) => @current_part().quantities.push(quantities.read(written))
    :stray_quantity => @warn("{quoted(line)} belongs to no part")
    :bend(values) => @add_bend_line(line, values)
    :order_row(row) => @add_order_row(row)
    :row(row) => @add_row(line, row)
    :heading(given) => @add_heading(given)
    :other => @add_other_line(line)
  }

  @gap.update_order_list(kind)
}

fn Reader.add_heading(edit self, given: Heading) {
  claim @keeps(old self)

  @start_part(given.name)
  if given.name.is_empty() { @spoil("a heading gives no part's name") }
  if given.quantity is some(written) { @current_part().quantities.push(quantities.read(written)) }
  if edit @latest_table is some(latest) { latest.is_in_named_rows = false }
  @gap = :nothing
}

// Whether a quantity on the next line belongs to the heading above.
fn Reader.takes_quantity(self) -> Bool {
  if @current is none or @is_in_named_rows() or @current_part().name == unnamed { return false }
  @awaits_first_bend() or @follows_bend
}

// A reply repeats the lists of earlier mail, which mustn't be quoted again.
fn Reader.add_quoted_line(edit self, line: Str) {
  claim @keeps(old self)

  text = lines.unquoted(line)
  if text.is_empty() { return }
  if (bend_lines.could_be_bend(text, false) or loose.has_bend(text))
      and not quantity_lines.is_readable(text) {
    @saw_quoted_list = true
    if not @gap.has_text() { @add_stray_bend(line, "is quoted text") }
  }

  @gap = :other_text
}

fn Reader.add_bend_line(edit self, line: Str, values: Str) {
  claim @keeps(old self) and @accounts_for_bend(old self)

  if @is_in_named_rows() {
    return @add_stray_bend(line, "doesn't fit its table's columns")
  }

  @continue_part(line)
  bend = fields.read_labeled(values) catch e { return @spoil("{quoted(line)} {e.reason}") }
  @current_part().bends.push(bend)
}

// Prepares for a bend that doesn't name its part, and so belongs to the current one.
fn Reader.continue_part(edit self, line: Str) {
  if @current is none {
    @start_part(unnamed)
    @spoil("{quoted(line)} has no part's name before it")
  } else if @gap.has_text() and not @awaits_first_bend() {
    // That text may have been the next part's heading, in a form that isn't known.
    @spoil("{quoted(line)} follows other text, so it may belong to another part")
  } else if @current_part().has_doubtful_note or @current?.has_five_value_note == true {
    @spoil("{quoted(line)} follows a note that may be a bend")
  }

  @gap = :nothing
  @follows_bend = true
}

fn Reader.add_other_line(edit self, line: Str) {
  claim @keeps(old self)
  claim if bend_lines.could_be_bend(line, false) { @has_refused_owners() }

  if not @gap.has_text() { @loose_lines = LooseLines() }
  has_shape = @loose_lines.add(line)

  // Under a heading with no bends, bare values don't make a list, so that an HTML version of the
  // body is still preferred if it has their columns.
  @follows_bend =
    has_shape and not @awaits_first_bend() or gaps.could_be_bend_after(@gap, line, @latest_table)

  if @follows_bend {
    @add_stray_bend(line, "may be a bend, but can't be read as one")
  } else if @awaits_first_bend() {
    @add_note_under_heading(line, has_shape)
  } else if gaps.is_note_after(@gap, line) {
    @warn_of_note(line)
  }

  @gap = :other_text
}

fn Reader.add_note_under_heading(edit self, line: Str, has_shape: Bool) {
  claim @keeps(old self)

  @warn_of_note(line)
  if has_shape { @current_part().has_doubtful_note = true }
  edit current = @current else panic("a heading has started a part")
  if bend_lines.has_five_values(line) { current.has_five_value_note = true }
}

fn Reader.warn_of_note(edit self, line: Str) { @warn("{quoted(line)} wasn't read") }

// Spoils each part that this line may be a bend of. In a table with names, that's all of them.
fn Reader.add_stray_bend(edit self, line: Str, reason: Str) {
  claim @keeps(old self) and @has_refused_owners()

  flaw = "{quoted(line)} {reason}"
  if edit @latest_table is some(latest) and latest.is_in_named_rows {
    latest.flaw = "a line of its table can't be read, and may be one of its bends"
    @warn(flaw)
  } else if @current is none {
    @warn(flaw)
  } else {
    @spoil(flaw)
  }
}

fn Reader.start_table(edit self, header: Header) {
  claim @keeps(old self)

  if header.has_names() or @is_in_named_rows() { @current = none }
  @end_table()
  @warn_of_columns(header)
  if @current is none or @gap is :blank_lines or @awaits_first_bend() { @gap = :nothing }
  @latest_table = BendTable { header, is_in_named_rows: header.has_names() }
}

fn Reader.warn_of_columns(edit self, header: Header) {
  for unread in header.unread_titles() {
    match unread {
      :column(title) => @warn("the column {quoted(title)} wasn't read")
      :number(title) => @found.warnings.push(:title_number(title))
    }
  }

  @has_warned_of_margin = false
}

fn Reader.warn_of_margin(edit self, row: Row) {
  if not row.has_margin_value or @has_warned_of_margin { return }
  @warn("a column with no title wasn't read")
  @has_warned_of_margin = true
}

fn Reader.end_table(edit self) {
  claim @keeps(old self) and @latest_table is none

  ended = @latest_table.take() else return
  flaw = ended.flaw else return
  if ended.parts.is_empty() { @found.parts.push(Part { name: unnamed, flaw }) }
  for _, at in ended.parts { @found.parts[at].spoil(flaw) }
}

fn Reader.add_row(edit self, line: Str, row: Row) {
  claim @keeps(old self) and (row.shares_bend or @accounts_for_bend(old self))

  @warn_of_margin(row)
  if row.name.is_empty() { @continue_part(line) } else { @turn_to_row_part(row.name) }
  @current_part().quantities.extend(row.quantities)
  @current_part().untitled_values += row.untitled_values
  if row.untitled_values > 0 { return @spoil(untitled_reason) }
  if row.shares_bend { return }
  bend = fields.read_bend(row.values) catch e { return @spoil("{quoted(line)} {e.reason}") }
  @current_part().bends.push(bend)
}

// The rows with one name are one part, wherever they are in the table.
fn Reader.turn_to_row_part(edit self, name: Str) {
  edit latest = @latest_table else panic("a row has a table")
  at = copy latest.parts.get_or_insert(name_key(name), @found.parts.size)
  latest.is_in_named_rows = true
  if at == @found.parts.size { @start_part(name) } else { @current = Current { at } }
  @gap = :nothing
}

fn Reader.start_order_list(edit self, header: Header) {
  claim @keeps(old self)

  @warn_of_columns(header)
  if @awaits_first_bend() { @current = none }
  @loose_lines = LooseLines()
  @gap = :order_list(OrderList { header })
}

fn Reader.add_order_row(edit self, row: Row) {
  claim @keeps(old self)

  @warn_of_margin(row)
  :order_list(order) = edit @gap else panic("a row has a list")
  if order.mention_in(row) is some(mention) { @found.parts.push(mention) }
}

fn Reader.start_part(edit self, name: Str) {
  @current = Current { at: @found.parts.size }
  @found.parts.push(Part { name: if name.is_empty() { unnamed } else { name } })
}

fn Reader.current_part(self) -> edit Part {
  @found.parts[@current?.at else panic("a part has been started")]
}

// Whether the current part has had nothing but its heading and notes.
fn Reader.awaits_first_bend(self) -> Bool {
  @current is some(current) and not @found.parts[current.at].has_list()
}

fn Reader.is_in_named_rows(self) -> Bool { @latest_table?.is_in_named_rows else false }

fn Reader.spoil(edit self, flaw: Str) { @current_part().spoil(flaw) }

fn Reader.warn(edit self, warning: Str) { @found.warn(warning) }
