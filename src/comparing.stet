// Compares the version of a body that was chosen with its other version, a part at a time.
import ./bends { Part, by_name, lists_in }
import ./column_titles
import ./findings { Warning }
import ./marks { quoted }
import ./part_names { name_key, unnamed }
import ./versions { Version }

// What becomes of a part that the chosen version has.
type Verdict = stands | differs | goes_by_html

// The claims use these in place of `by_name` and `are_read_in_full`, so that a slip there can't go
// unnoticed.
spec fn parts_named(version: Version, name: Str) -> [Part] {
  version.found.parts.filter(part => name_key(part.name) == name_key(name))
}

spec fn has_whole_list(copies: [Part]) -> Bool {
  (any part in copies { part.bends.size > 0 }) and every part in copies {
    part.flaw is none and (part.bends.size > 0 or not part.has_doubtful_note)
  }
}

spec fn reads_in_full(version: Version, name: Str) -> Bool {
  not version.is_damaged and has_whole_list(parts_named(version, name))
}

// Whether each list in `others` is one of `own`.
spec fn has_lists_of(own: [Part], others: [Part]) -> Bool {
  every other in others {
    other.bends.size == 0 or any part in own { part.bends == other.bends }
  }
}

spec fn has_same_quantities(part: Part, other: Part) -> Bool {
  part.name == other.name
    and part.quantities == other.quantities
    and part.untitled_values == other.untitled_values
}

spec fn is_named_with_quantity(part: Part) -> Bool {
  (part.quantities.size > 0 or part.untitled_values > 0) and part.name != unnamed
}

spec fn gives_quantities_of(parts: [Part], wanted: Part) -> Bool {
  any part in parts { has_same_quantities(part, wanted) }
}

spec fn Verdict.fits(self, own: [Part], others: [Part], is_damaged: Bool) -> Bool {
  if not has_whole_list(others) { return self is :stands }
  if is_damaged or not has_whole_list(own) { return true }
  if has_lists_of(own, others) { self is :stands } else { self is :differs }
}

// The struck-out parts of both must have been refused. If the chosen one is damaged, the caller has
// to refuse its parts too.
pub fn compare_parts(take chosen: Version, other: Version) -> Version {
  spec before = old chosen
  claim result.is_damaged == before.is_damaged
  claim result.found.parts.size >= before.found.parts.size

  // A part that both read in full is left as it was if they agree, and is otherwise unreadable.
  claim every at, part in before.found.parts {
    if reads_in_full(before, part.name) and reads_in_full(other, part.name) {
      if has_lists_of(parts_named(before, part.name), parts_named(other, part.name)) {
        result.found.parts[at] == part
      } else {
        result.found.parts[at].name == part.name and result.found.parts[at].flaw is not none
      }
    }
  }

  // A part that the other version doesn't read in full is left as it was.
  claim every at, part in before.found.parts {
    if not reads_in_full(other, part.name) { result.found.parts[at] == part }
  }

  // No quantity that either version gives a name is lost.
  claim every at, part in before.found.parts { has_same_quantities(result.found.parts[at], part) }

  claim every part in other.found.parts {
    if is_named_with_quantity(part) {
      gives_quantities_of(result.found.parts, part)
        or gives_quantities_of(result.found.spare_mentions, part)
    }
  }

  if other.found.parts == chosen.found.parts { return chosen }
  mentions = quantities_from(other, chosen.found.parts)
  if other.is_damaged {
    chosen.found.parts += mentions
    return chosen
  }

  (own, others) = (by_name(chosen.found.parts), by_name(other.found.parts))
  var verdicts = Map<Text, Verdict>()
  for name, copies in own {
    // Each name that's done has its verdict.
    invariant every key, done in own {
      _rest.has(key)
        or verdicts.get(key) is some(given)
          and given.fits(done, others.get(key) else [], chosen.is_damaged)
    }

    verdicts[name] = verdict(copies, others.get(name) else [], chosen.is_plain, chosen.is_damaged)
  }

  prove every part in before.found.parts {
    (others.get(name_key(part.name)) else []) == parts_named(other, part.name)
  }

  prove every part in before.found.parts {
    verdicts.get(name_key(part.name)) is some(given)
      and given.fits(
        parts_named(before, part.name),
        parts_named(other, part.name),
        before.is_damaged,
      )
  }

  edit found = chosen.found
  found.parts = found.parts.map(part => verdicts[name_key(part.name)].applied_to(part))

  from_html = other.found.parts.filter(part => verdicts.get(name_key(part.name)) == :goes_by_html)
  if not from_html.is_empty() {
    found.parts += from_html

    // A plain version doesn't warn of a note, such as a quantity, below a line that it can't read.
    found.pass_on_warnings(other.found.warnings)
  }

  var left_out = Set<Text>()
  for name, copies in others {
    if not own.has(name) and are_read_in_full(copies) {
      found.warn("{quoted(copies[0].name)} is listed only in the body's other version")
      _ = left_out.add(name)
    }
  }

  // A part that's left out with that warning isn't brought back, without its bends, by a quantity.
  found.parts += mentions.filter(part => not left_out.has(name_key(part.name)))
  found.spare_mentions += mentions.filter(part => left_out.has(name_key(part.name)))

  chosen
}

// A quantity counts in either version, so a number in its title does too.
pub fn compare_titles(edit chosen: Version, other: Version) {
  claim chosen.found.parts == (old chosen).found.parts
    and chosen.found.spare_mentions == (old chosen).found.spare_mentions

  numbers = column_titles.numbers_in(chosen.numbered_titles())
  missed = other.numbered_titles().filter(title => not numbers.has(column_titles.number_in(title)))
  chosen.found.pass_on_warnings(missed.map(title => Warning.title_number(title)))
}

// A quantity counts in either version, so this returns the other one's as mentions. Damage may have
// cut a number short, so there it's only good for checking one that the chosen version gives.
fn quantities_from(other: Version, chosen: [Part]) -> List<Part> {
  claim every part in other.found.parts {
    if is_named_with_quantity(part) { gives_quantities_of(result, part) }
  }

  counted = Set.of(chosen.filter(part => part.may_give_quantity()).map(part => name_key(part.name)))
  giving = other.found.parts.filter(part => part.may_give_quantity() and part.name != unnamed)
  giving.map(part => {
    var mention = part.as_mention()
    if other.is_damaged and not counted.has(name_key(part.name)) {
      mention.spoil("its quantity is in a damaged version of the body")
    }

    mention
  })
}

// `own` has the chosen version's headings and lists for one name, and `others` the other version's.
fn verdict(own: [Part], others: [Part], is_plain: Bool, is_damaged: Bool) -> Verdict {
  claim result.fits(own, others, is_damaged)

  if not are_read_in_full(others) { return :stands }
  if not are_read_in_full(own) {
    return if is_plain { :goes_by_html } else { :stands }
  }

  if is_damaged { return :stands }

  // If its own lists differ from each other, the part is refused for that later.
  own_lists = Set.of(own.map(part => part.bends))
  if lists_in(others).all(part => own_lists.has(part.bends)) { :stands } else { :differs }
}

fn Verdict.applied_to(self, part: Part) -> Part {
  match self {
    :stands => part
    :differs => Part { ..part, flaw: "the body's plain and HTML versions give it different bends" }
    :goes_by_html => part.as_mention()  // It keeps its place, and its quantities.
  }
}

fn are_read_in_full(copies: [Part]) -> Bool {
  claim result == has_whole_list(copies)

  listed = lists_in(copies)
  not listed.is_empty() and listed.all(part => part.flaw is none and not part.bends.is_empty())
}
