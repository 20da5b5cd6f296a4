// What a customer asks for: parts, and the bends that make them.

pub type Degrees = Decimal(3)
pub type Millimeters = Decimal(4)

pub data Bend {
  angle: Degrees,
  flange: Millimeters,
  thickness: Millimeters,
  punch: Text,
  die: Text,
}
