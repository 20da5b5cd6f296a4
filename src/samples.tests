// The shop, bends and lists that the tests of many subjects share.
import ./bends { Bend, Degrees, Millimeters, Part }
import ./quantities { Quantity }
import ./shop { Shop }

pub const shop_json: Str = embed "../examples/shop.json"

// Its stations are Light, Acute, Gooseneck and Heavy, in that order.
pub fn sample_shop() -> Shop { shop.parse(shop_json) }

pub fn bend(
  angle: Degrees,
  thickness: Millimeters = 2,
  punch: Str = "P1",
  die: Str = "V12",
) -> Bend {
  Bend { angle, flange: 25, thickness, punch, die }
}

pub fn part_named(name: Str) -> Part { Part { name, bends: [bend(90)] } }

// Bends' lines. The shop makes the first three at Light, and the others at Acute, Gooseneck and
// Heavy.
pub const right = "Bend: angle 90, flange 25, thickness 2, punch P1, die V12"
pub const shallow: Text = right.replace("90", "135")
pub const thin: Text = right.replace("thickness 2", "thickness 1")
pub const sharp: Text = right.replace("90", "45")
pub const hooked: Text = right.replace("P1", "G2")
pub const foot = "Bend: angle 90, flange 25, thickness 4, punch P3, die V32"

pub const titles = "part,angle,flange,thickness,punch,die"
pub const right_cells = "90,25,2,P1,V12"
pub const sharp_cells = "45,25,2,P1,V12"
pub const sharp_values: List<Text> = ["45", "25", "2", "P1", "V12"]

pub const lid_list = "Part: Lid\n{right}\n"
pub const tray_list = "Part: Tray\n{right}\n"
pub const clip_list = "Part: Clip\n{thin}\n"
pub const lid_and_clip = "{lid_list}\nPart: Clip\n{right}\n\n"

// Its degree sign makes each test of it depend on the text's charset too.
pub fn list_of(name: Str) -> Text { "Part: {name}\n{right.replace("90", "90°")}\n" }

pub fn lid_of(take given: List<Quantity>) -> Part {
  Part { ..part_named("Lid"), quantities: given }
}
