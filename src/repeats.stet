// Takes earlier mail out of a reply's version that has no mark, when the other version has one.
// With no mark, only what it repeats of the other's earlier mail can be known to be old.
import ./bends { Part, by_name, lists_in }
import ./replies { EarlierMail }
import ./versions { Version }

pub fn has_list(unmarked: Version, earlier: EarlierMail) -> Bool {
  unmarked.found.parts.any(part => earlier.has_bends_of(part))
}

pub fn drop_strikes(edit unmarked: Version, earlier: EarlierMail) {
  edit struck = unmarked.struck else return
  struck.parts.retain(one => not earlier.has_all_of(one.part))
}

pub fn drop_mentions(edit unmarked: Version, earlier: EarlierMail) {
  unmarked.found.parts.retain(part => not (part.is_mention() and earlier.has_all_of(part)))
}

pub fn drop_titles(edit unmarked: Version, earlier: EarlierMail) {
  repeated = Set.of(unmarked.numbered_titles().filter(title => earlier.has_number_of(title)))
  unmarked.found.warnings.retain(
    warning => not (warning is :title_number(title) and repeated.has(title))
  )
  edit struck = unmarked.struck else return
  struck.numbered_titles.retain(title => not repeated.has(title))
}

// The versions needn't agree in earlier mail, so a name that's listed there keeps no more lists
// than it has above the mark. No name keeps the quantities of any further ones.
pub fn drop_lists(edit unmarked: Version, marked: Version, earlier: EarlierMail) {
  above_mark = by_name(marked.found.parts)
  var own = List<Part>()
  for name, copies in by_name(unmarked.found.parts) {
    count = if earlier.has_list { lists_in(above_mark.get(name) else []).size } else { copies.size }
    first_lists = copy lists_in(copies).first_items(count)
    compared = if earlier.has_list_for(name) {
      first_lists.filter(part => not earlier.has_bends_of(part))
    } else {
      copies
    }

    own += compared.map(part => part.without_quantities())

    // A reply may repeat a list with a new quantity.
    own += (copies.filter(part => part.is_mention()) + first_lists)
      .filter(part => not earlier.has_all_of(part))
      .map(part => part.as_mention())
  }

  unmarked.found.parts = own
}
