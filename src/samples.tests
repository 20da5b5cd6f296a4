// Values that several modules' tests share.
import ./bends { Bend, Degrees, Millimeters }
import ./shop { Shop }

pub const shop_json: Str = embed "../examples/shop.json"

// Its stations are Light, Acute, Gooseneck and Heavy, in that order.
pub fn sample_shop() -> Shop { shop.parse(shop_json) }

pub fn bend(
  angle: Degrees,
  thickness: Millimeters = 2,
  punch: Str = "P1",
  die: Str = "V12",
) -> Bend {
  Bend { angle, flange: 25, thickness, punch, die }
}

pub fn multipart(kind: Str, pieces: [Text]) -> Text {
  body = pieces.map(piece => "--{kind}\n{piece}\n").join("")
  "Content-Type: multipart/{kind}; boundary={kind}\n\n{body}--{kind}--\n"
}

pub fn plain(text: Str) -> Text { "Content-Type: text/plain; charset=utf-8\n\n{text}" }
