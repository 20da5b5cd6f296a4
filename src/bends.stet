// What a customer asks for: parts, and the bends that make them.
import ./part_names { name_key }
import ./quantities { Quantity }

pub type Degrees = Decimal(3)
pub type Millimeters = Decimal(4)

pub data Bend {
  angle: Degrees,
  flange: Millimeters,
  thickness: Millimeters,
  punch: Text,
  die: Text,
}

// If `flaw` says why some of the part's list couldn't be read, then `bends` may be incomplete.
pub data Part {
  name: Text,
  bends: List<Bend> = [],
  flaw: Text? = none,
  has_doubtful_note: Bool = false,  // a note under its heading has the shape of a bend's values
  quantities: List<Quantity> = [],  // all that it's given, which have to agree
  untitled_values: Size = 0,        // how many of the values in its rows have no title
}

// A value with no title may be a price break, so it goes wherever its part's quantities go, and the
// quote refuses the part for it. In a bend list it may be a bend too, so there it's also a flaw, or
// that list would be compared with others as if it were whole.
pub const untitled_reason = "a value in its row has no title"

// Marks the part as unreadable. Only its first flaw is kept.
pub fn Part.spoil(edit self, flaw: Str) {
  if @flaw is none { @flaw = flaw }
}

pub fn Part.has_list(self) -> Bool { not @bends.is_empty() or @flaw is not none }

// Whether the part was only named, with no bend under its heading and nothing that could be one.
pub fn Part.is_mention(self) -> Bool { not @has_list() and not @has_doubtful_note }

pub fn Part.may_give_quantity(self) -> Bool { not @quantities.is_empty() or @untitled_values > 0 }

pub fn Part.as_mention(self) -> Part {
  Part { name: @name, quantities: @quantities, untitled_values: @untitled_values }
}

pub fn Part.without_quantities(self) -> Part { Part { ..self, quantities: [], untitled_values: 0 } }

pub fn by_name(parts: [Part]) -> Map<Text, List<Part>> {
  parts.group_by(part => name_key(part.name))
}

pub fn lists_in(copies: [Part]) -> List<Part> { copies.filter(part => not part.is_mention()) }
