// Makes up a parcel service's events, as JSON messages of about 200 bytes.

import random

const cities: List<Text> = ["Lisbon", "Rotterdam", "Hamburg", "Marseille", "Gdansk", "Trieste"]
const carriers: List<Text> = ["Northwind Freight", "Blue Heron Express", "Continental Post"]
const reasons: List<Text> = ["held at customs", "severe weather", "nobody was at home"]

pub fn events(count: Size, seed: Int) -> List<Text> {
  var rng = random.new(seed)
  List.filled_by(count, _ => event(edit rng))
}

fn event(edit rng: random.Rng) -> Text {
  parcel = rng.below(100_000_000).zero_pad(8)
  day = "2027-01-{rng.between(1, 28).zero_pad(2)}"
  time = "{rng.below(24).zero_pad(2)}:{rng.below(60).zero_pad(2)}:{rng.below(60).zero_pad(2)}"
  carrier = carriers[rng.below(carriers.size)]
  city = cities[rng.below(cities.size)]
  details = match rng.below(3) {
    0 => `"status":"in_transit","weight_grams":`
      + "{rng.below(30_000)}"
      + `,"scanned_by":"sorting line"`
    1 => `"status":"delayed","reason":"`
      + reasons[rng.below(reasons.size)]
      + `","customer_notified":true`
    else => `"status":"delivered","signature_required":` + "{rng.chance(0.3)}" + `,"attempts":1`
  }

  `{"type":"parcel.updated","parcel_id":"PX`
    + parcel
    + `","occurred_at":"`
    + "{day}T{time}Z"
    + `","carrier":"`
    + carrier
    + `","depot":"`
    + city
    + `",`
    + details
    + `}`
}
