// Finds the parts whose lists or quantities have something struck out or hidden. A text that has
// strikes is read twice: as if it had none, which says whose bends are whose, and with a "~" for
// each, which shows what they change.
import unicode
import ./bends { Part, by_name, lists_in }
import ./findings { Findings, Warning }
import ./headings
import ./lines
import ./lists
import ./marks { quoted, strike_mark }
import ./part_names { name_key }
import ./quantities
import ./quantity_lines
import ./tables

pub data StruckPart { part: Part, flaw: Text }

// What a text's strikes may have changed, as it would be read without them, and so as a body's
// plain version has it. A title that's struck out has lost the warning of its number.
pub data Struck { parts: List<StruckPart>, numbered_titles: List<Text> }

// The parts in `found` ignore the strikes, so they have to go through `refuse` before they're
// quoted. `struck` is none if the text has no strike.
pub data Reading { found: Findings, struck: Struck? = none }

pub fn read(text: Str) -> Reading {
  if not text.contains(strike_mark) { return Reading { found: lists.read(text) } }

  unmarked = lists.read(marks.without_strikes(text))
  marked = lists.read(lines.tidy(text).lines().map(stand_in).join("\n"))
  marked_by_name = by_name(marked.parts)

  var struck = Struck { parts: [], numbered_titles: unmarked.numbered_titles() }
  var warnings = marked.warnings.map(warning => match warning {
    :message(message) => Warning.message(marks.with_tildes(message))
    :title_number(_) => warning
  })

  for name, copies in by_name(unmarked.parts) {
    marked_copies = marked_by_name.get(name) else []
    if changed_copies(copies, marked_copies) is some(changed) {
      flaw = marked_copies.filter_map(part => part.flaw).first()
        else "some of its list is struck out or hidden"
      struck.parts += changed.map(part => StruckPart { part, flaw })
    } else if copies != marked_copies {
      warnings.push(:message("a mention of {quoted(copies[0].name)} is struck out"))
    }
  }

  Reading { found: Findings { ..unmarked, warnings }, struck }
}

// Returns a name's lists, or else its mentions that give a quantity, if the marks change those.
fn changed_copies(copies: [Part], marked: [Part]) -> List<Part>? {
  if lists_in(copies) != lists_in(marked) { return lists_in(copies) + counted_mentions(copies) }
  if counted_mentions(copies) != counted_mentions(marked) { counted_mentions(copies) } else { none }
}

fn counted_mentions(copies: [Part]) -> List<Part> {
  copies.filter(part => part.is_mention() and part.may_give_quantity())
}

// What a line with a strike would be without it, where a "~" could hide that.
type StruckLine =
  | header
  | readable_quantity(written: Text)
  | unreadable_quantity(written: Text)
  | heading(name: Text)
  | other

fn struck_line(unmarked: Str, marked: Str) -> StruckLine {
  if tables.header(marked) is none and tables.header(unmarked) is not none
      or tables.order_header(marked) is none and tables.order_header(unmarked) is not none {
    return :header
  }

  if quantity_lines.written_in(unicode.trim(unmarked)) is some(written) {
    if quantities.read(written) is :breaks(_) { return :readable_quantity(written) }
    has_lost_label = quantity_lines.written_in(unicode.trim(marked)) is none
    return if has_lost_label { :unreadable_quantity(written) } else { :other }
  }

  if headings.read(unicode.trim(unmarked)) is some(given) { :heading(given.name) } else { :other }
}

// Returns what the second reading gets for a line. A "~" in a label would turn the line into a
// note, and the lines below it would then go to the wrong part. So such a line gets a stand-in of
// its own kind, with the strike moved to its value. A readable quantity's has the real mark, which
// is the only one that `quantity_lines.is_readable` sees through, or its numbers could pass for a
// bend's.
fn stand_in(line: Str) -> Text {
  if not line.contains(strike_mark) { return line }
  (unmarked, marked) = (marks.without_strikes(line), marks.with_tildes(line))
  match struck_line(unmarked, marked) {
    :header => unmarked
    :readable_quantity(written) => "Qty: {strike_mark}{written}"
    :unreadable_quantity(written) => "Qty: ~{written}"
    :heading(name) => "Part: ~{name}"
    :other => marked
  }
}

// Makes the struck parts unreadable, and adds them, since `found` may be another version's.
pub fn refuse(take found: Findings, struck: [StruckPart]) -> Findings {
  claim every one in struck {
    any part in result.parts { part.name == one.part.name and part.flaw is not none }
  }

  claim result.warnings == old found.warnings

  if struck.is_empty() { return found }
  flaws = Map.of(struck, one => (name_key(one.part.name), one.flaw))
  for edit part in found.parts {
    if flaws.get(name_key(part.name)) is some(flaw) { part.flaw = flaw }
  }

  found.parts += struck.map(one => Part { ..one.part, flaw: one.flaw })
  found
}
