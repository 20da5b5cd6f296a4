// Compares the version of a body that was chosen with its other version, a part at a time.
import unicode
import ./bends { Part, by_name, lists_in }
import ./fields { quoted }
import ./lists { Findings }

// What one version holds outside earlier mail, with its struck-out parts already refused.
pub data Side { found: Findings, is_damaged: Bool }

// What becomes of a part that the chosen version has.
type Verdict = stands | differs | goes_by_html

// `is_plain` says which version was chosen. If that's damaged, the caller has to refuse its parts.
pub fn compare(take chosen: Side, other: Side, is_plain: Bool) -> Side {
  if other.is_damaged or other.found.parts == chosen.found.parts { return chosen }

  (own, others) = (by_name(chosen.found.parts), by_name(other.found.parts))
  var verdicts = Map<Text, Verdict>()
  for name, copies in own {
    verdicts[name] = verdict(copies, others.get(name) else [], is_plain, chosen.is_damaged)
  }

  edit found = chosen.found
  for edit part in found.parts {
    match verdicts[unicode.name_key(part.name)] {
      :stands => {}
      :differs => part.spoil("the body's plain and HTML versions give it different bends")
      :goes_by_html => part = Part { name: part.name }  // As a mention, it keeps its place.
    }
  }

  from_html =
    other.found.parts.filter(part => verdicts.get(unicode.name_key(part.name)) == :goes_by_html)
  if not from_html.is_empty() {
    found.parts += from_html

    // A plain version doesn't warn of a note, such as a quantity, below a line that it can't read.
    given = Set.of(found.warnings)
    found.warnings += other.found.warnings.filter(warning => not given.has(warning))
  }

  for name, copies in others {
    if not own.has(name) and are_read_in_full(copies) {
      found.warnings.push("{quoted(copies[0].name)} is listed only in the body's other version")
    }
  }

  chosen
}

// `own` has the chosen version's headings and lists for one name, and `others` the other version's.
fn verdict(own: [Part], others: [Part], is_plain: Bool, is_damaged: Bool) -> Verdict {
  if not are_read_in_full(others) { return :stands }
  if not are_read_in_full(own) {
    return if is_plain { :goes_by_html } else { :stands }
  }

  if is_damaged { return :stands }

  // If its own lists differ from each other, the part is refused for that later.
  own_lists = Set.of(own.map(part => part.bends))
  if lists_in(others).all(part => own_lists.has(part.bends)) { :stands } else { :differs }
}

fn are_read_in_full(copies: [Part]) -> Bool {
  listed = lists_in(copies)
  not listed.is_empty() and listed.all(part => part.flaw is none and not part.bends.is_empty())
}
