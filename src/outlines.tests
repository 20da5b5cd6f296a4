// Sums up what was read, in a form that's short to compare.
import ./bends { Part }
import ./lists
import ./mail
import ./quote
import ./samples { sample_shop }

// Returns each part's name, with its number of bends or else its flaw.
pub fn outline(parts: [Part]) -> List<Text> {
  parts.map(part => "{part.name}: {part.flaw else "{part.bends.size}"}")
}

// Leaves out what an order list between the bends has mentioned.
pub fn outline_across(text: Str) -> List<Text> {
  outline(lists.read(text).parts).filter(part => part != "Foot: 0")
}

// Returns each part's name with its quantities, and then the warnings.
pub fn quantity_outline(text: Str) -> List<Text> {
  found = lists.read(text)
  found.parts.map(
    part => "{part.name}:"
      + part.quantities
        .map(given => match given {
          :breaks(breaks) => " " + breaks.map(pieces => "{pieces}").join("/")
          :unreadable(written) => " ?{written}"
        })
        .join("")
      + " untitled".repeat(part.untitled_values)
  ) + found.warning_texts()
}

pub fn is_quoted_short(text: Str, bend_count: Int) -> Bool {
  lists.read(text).parts.any(part => part.flaw is none and 0 < part.bends.size < bend_count)
}

pub fn flaws_in(message: Str) -> List<Text> {
  mail.read(message).parts.map(part => part.flaw else "")
}

// Returns the names of the parts that are quoted, and the warnings.
pub fn outcome(message: Str) -> (List<Text>, List<Text>) {
  request = mail.read(message)
  quoted = quote.make(sample_shop(), request.parts).groups.flat_map(group => group.parts)
  (quoted.map(part => request.parts[part.position].name), request.warnings)
}
