import ./samples { bend, sample_shop, shop_json }

test "a station handles both ends of its ranges, and nothing beyond them" {
  light = sample_shop().stations[0]
  expect light.handles(bend(85, 0.8)) and light.handles(bend(170, 2))
  expect not light.handles(each(bend(84.999), bend(170.001), bend(90, 0.7999), bend(90, 2.0001)))
}

test "a station needs the bend's punch and its die, in any case" {
  light = sample_shop().stations[0]
  expect light.handles(bend(90, punch: "p1", die: "v12"))
  expect not light.handles(each(bend(90, punch: "P10"), bend(90, die: "V1")))
}

test "a thickness takes the thinnest rate that covers it, whatever their order" {
  var shop = sample_shop()
  if each(false, true) { shop.rates.reverse() }
  expect shop.rate_for(0.1) == 12 and shop.rate_for(1.5) == 12
  expect shop.rate_for(1.5001) == 17 and shop.rate_for(5) == 35
  expect shop.rate_for(5.0001) is none
}

// Returns why the sample is refused after this edit.
fn refusal(original: Str, edited: Str) -> Text {
  _ = parse(shop_json.replace(original, edited)) catch e { return e.reason }
  "accepted"
}

test "a mistake in the shop's file is refused" {
  expect refusal(`"Acute"`, `"light"`) == "two stations are named light"
  expect refusal(`"min_angle": 30`, each(`"min_angle": 101`, `"min_angle": -1`))
    == "station Acute needs 0 <= min_angle <= max_angle"
  expect refusal(`"min_thickness": 3`, `"min_thickness": 7`)
    == "station Heavy needs 0 <= min_thickness <= max_thickness"
  expect refusal("1.5", "3.0") == "two rates go up to 3 mm"
  expect refusal("1.5", "0") == "a rate's up_to_thickness has to be above 0"
  expect refusal(`"G2"`, each(`""`, `"G2 "`)).contains("stations[2].punch")
  expect refusal(": 17 ", each(": 17.5 ", ": -17 ")).contains("rates[1].seconds_per_bend")
  expect refusal(`"rates"`, `"rate"`).contains("rate")
  expect parse(`{"stations": [], "rates": []}`) fails InvalidShop {
    reason: "there are no stations",
  }
}

test "a shop with no rates is refused" {
  stations = shop_json.cut_text(`"rates"`).0
  expect parse(stations + `"rates": []}`) fails InvalidShop { reason: "there are no rates" }
}
