// Makes one part of all the headings, rows and lists in a request that have the same name.
import ./bends { Part, by_name }
import ./findings { Findings }
import ./headings { Heading }
import ./marks { quoted }
import ./part_names { name_key }
import ./quantities { Quantity }

// A cell such as "Lid (qty 5)" is just a name, but a heading with the same text is 5 of Lid. If the
// request has those, this gives the cell's part that name.
pub fn match_cells_to_headings(edit found: Findings) {
  if not found.parts.any(part => quantities.could_have_label(part.name)) { return }
  counted =
    Set.of(found.parts.flat_map(part => part.quantities.map(given => (name_key(part.name), given))))

  for edit part in found.parts {
    if headings.read("Part: {part.name}") is some(Heading { name, quantity: some(written) })
        and counted.has((name_key(name), quantities.read(written))) {
      part.name = name
    }
  }
}

// Adds the spare mentions that count, once all of a request's parts have been found.
pub fn place_spare_mentions(edit found: Findings) {
  if found.spare_mentions.is_empty() { return }
  names = Set.of(found.parts.map(part => name_key(part.name)))
  found.parts += found.spare_mentions.filter(mention => names.has(name_key(mention.name)))
}

// Customers often paste a list and attach it too, or name a part in a cover note, so one name is
// one part.
pub fn without_repeats(take found: Findings) -> Findings {
  // Each name that was found comes out as exactly one part, and no other name does.
  claim every part in old found.parts {
    result.parts.count(merged => is_same_name(merged, part)) == 1
  }

  claim every merged in result.parts {
    any part in old found.parts { part.name == merged.name }
  }

  // That part is made from everything that has its name, and from nothing else.
  claim every merged in result.parts {
    is_merged_from(merged, (old found.parts).filter(part => is_same_name(part, merged)))
  }

  claim every warning in old found.warnings { result.warnings.has(warning) }

  var merged = Findings { warnings: found.warnings }
  groups = by_name(found.parts)
  for _, copies in groups {
    // There's one part for each name that's done.
    invariant every key: Text {
      merged.parts.count(part => name_key(part.name) == key)
        == Int(groups.has(key) and not _rest.has(key))
    }

    part = as_one_part(copies)
    list_count = copies.count(other => not other.is_mention())
    is_clear = part.untitled_values == 0 and part.quantities[..] is [] | [:breaks(_)]
    if list_count > 1 and part.flaw is none and is_clear {
      merged.warn("{quoted(part.name)} is listed {list_count} times, and counted once")
    }

    merged.parts.push(part)
  }

  merged
}

// The claims use this in place of `Part.is_mention`, so that a slip there can't go unnoticed.
spec fn could_have_bends(part: Part) -> Bool {
  part.bends.size > 0 or part.flaw is not none or part.has_doubtful_note
}

pub spec fn is_same_name(part: Part, other: Part) -> Bool {
  name_key(part.name) == name_key(other.name)
}

spec fn is_merged_from(part: Part, copies: [Part]) -> Bool {
  copies.size > 0 and part == as_one_part(copies)
}

// If a part's lists disagree, there's no telling which is meant.
fn as_one_part(copies: [Part]) -> Part {
  require not copies.is_empty()
  claim result.name == copies[0].name

  // The bends are those of one of its lists, and a part that's only mentioned has none.
  claim if any other in copies { could_have_bends(other) } {
    any other in copies { could_have_bends(other) and other.bends == result.bends }
  } else {
    result.bends.is_empty()
  }

  // No bend that was listed, or that couldn't be read, is left out of a part that may be quoted.
  claim if result.flaw is none {
    every other in copies {
      other.flaw is none and if could_have_bends(other) { other.bends == result.bends }
    }
  }

  // Only a flaw or a second, different list makes the part unreadable. A mention never does.
  claim if result.flaw is not none {
    any other in copies {
      other.flaw is not none or could_have_bends(other) and other.bends != result.bends
    }
  }

  // It has each quantity that any of them gives, and no other.
  claim every given: Quantity {
    result.quantities.has(given) == any other in copies { other.quantities.has(given) }
  }

  claim (result.untitled_values > 0) == any other in copies { other.untitled_values > 0 }

  untitled_values = copies.map(other => other.untitled_values).max() else panic("there's a copy")
  quantities = Set.of(copies.flat_map(other => other.quantities)).keys()
  first_list = copies.first_where(other => not other.is_mention()) else copies[0]
  var part = Part { ..first_list, name: copies[0].name, quantities, untitled_values }
  for other in copies {
    if other.flaw is some(flaw) { part.spoil(flaw) }
    if not other.is_mention() and other.bends != part.bends {
      part.spoil("it's listed more than once, with different bends")
    }
  }

  part
}
