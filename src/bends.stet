// What a customer asks for: parts, and the bends that make them.
import ./part_names { name_key }
import ./quantities { Quantity }

pub type Degrees = Decimal(3)
pub type Millimeters = Decimal(4)

pub data Bend {
  angle: Degrees,
  flange: Millimeters,
  thickness: Millimeters,
  punch: Text,
  die: Text,
}

// If `flaw` says why some of the part's list couldn't be read, then `bends` may be incomplete.
pub data Part {
  name: Text,
  bends: List<Bend> = [],
  flaw: Text? = none,
  has_doubtful_note: Bool = false,  // a note under its heading has the shape of a bend's values
  quantities: List<Quantity> = [],  // all that it's given, which have to agree
}

// Marks the part as unreadable. Only its first flaw is kept.
pub fn Part.spoil(edit self, flaw: Str) {
  if @flaw is none { @flaw = flaw }
}

pub fn Part.has_list(self) -> Bool { not @bends.is_empty() or @flaw is not none }

// Whether the part was only named, with no bend under its heading and nothing that could be one.
pub fn Part.is_mention(self) -> Bool { not @has_list() and not @has_doubtful_note }

pub fn Part.as_mention(self) -> Part { Part { name: @name, quantities: @quantities } }

pub fn Part.without_quantities(self) -> Part { Part { ..self, quantities: [] } }

pub fn by_name(parts: [Part]) -> Map<Text, List<Part>> {
  parts.group_by(part => name_key(part.name))
}

pub fn lists_in(copies: [Part]) -> List<Part> { copies.filter(part => not part.is_mention()) }
