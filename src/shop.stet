// The shop's tool stations and rates, as the estimator's JSON file gives them.
import json { Json }
import unicode
import ./bends { Bend, Degrees, Millimeters }

pub type Seconds = u32

pub type Name = Text
  where it.size > 0 and it.trim() == it, "can't be empty, or begin or end with a space"

// One punch and die, and the bends that they can make. Each range includes both of its ends.
pub data Station {
  name: Name,
  punch: Name,
  die: Name,
  min_angle: Degrees,
  max_angle: Degrees,
  min_thickness: Millimeters,
  max_thickness: Millimeters,
  setup_seconds: Seconds,
}

// The time for one bend in material that's this thick or thinner.
pub data Rate { up_to_thickness: Millimeters, seconds_per_bend: Seconds }

pub data Shop { stations: List<Station>, rates: List<Rate> }

Shop is Json

pub data InvalidShop { reason: Text }

pub fn parse(source: [u8]) -> Shop {
  shop = json.decode_strict<Shop>(source) catch e { fail InvalidShop { reason: "{e}" } }
  if shop.mistake() is some(reason) { fail InvalidShop { reason } }
  shop
}

fn Shop.mistake(self) -> Text? {
  if @stations.is_empty() { return "there are no stations" }
  if @rates.is_empty() { return "there are no rates" }

  var names = Set<Text>()
  for station in @stations {
    if not names.add(unicode.name_key(station.name)) {
      return "two stations are named {station.name}"
    }

    if not (0 <= station.min_angle <= station.max_angle) {
      return "station {station.name} needs 0 <= min_angle <= max_angle"
    }

    if not (0 <= station.min_thickness <= station.max_thickness) {
      return "station {station.name} needs 0 <= min_thickness <= max_thickness"
    }
  }

  var thicknesses = Set<Millimeters>()
  for rate in @rates {
    if rate.up_to_thickness <= 0 { return "a rate's up_to_thickness has to be above 0" }
    if not thicknesses.add(rate.up_to_thickness) {
      return "two rates go up to {rate.up_to_thickness.text().without_trailing_zeros()} mm"
    }
  }

  none
}

pub fn Station.has_tools_for(self, bend: Bend) -> Bool {
  @punch.equals_no_case_ascii(bend.punch) and @die.equals_no_case_ascii(bend.die)
}

pub fn Station.handles(self, bend: Bend) -> Bool {
  @min_angle <= bend.angle <= @max_angle
    and @min_thickness <= bend.thickness <= @max_thickness
    and @has_tools_for(bend)
}

// Returns the position of each station that handles this bend.
pub fn Shop.stations_for(self, bend: Bend) -> List<Size> {
  var able = List<Size>()
  for at, station in @stations {
    if station.handles(bend) { able.push(at) }
  }

  able
}

// Returns the time for one bend, from the thinnest rate that covers this thickness.
pub fn Shop.rate_for(self, thickness: Millimeters) -> Seconds? {
  claim (result is none) == every rate in @rates { rate.up_to_thickness < thickness }
  claim if result is some(seconds) {
    any rate in @rates {
      rate.seconds_per_bend == seconds
        and thickness <= rate.up_to_thickness
        and every other in @rates {
          not (thickness <= other.up_to_thickness < rate.up_to_thickness)
        }
    }
  }

  covering = @rates.filter(rate => thickness <= rate.up_to_thickness)
  covering.min_by(rate => rate.up_to_thickness)?.seconds_per_bend
}
