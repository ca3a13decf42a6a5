// Volumes between sections, and what the contract pays for them. Each area is taken to change
// evenly from one section to the next.
//
// A length's volume or amount is the difference between two running totals, each of which is
// rounded. So however a survey is cut up, by later surveys or by a reader, its parts add up
// exactly.
import bytes { Bytes }
import json { Json }
import ./areas { Quantities }
import ./rock_class { Price }
import ./units { Area, Chainage, CubicMetres, Francs }

// One of a survey's sections. If it was reassessed, its points were first sent as `original`.
pub data Station {
  section: Text,
  chainage: Chainage,
  areas: Quantities<Area>,
  original: Text? = none,
}

pub Station is Json { skip original }
pub Station is Bytes

pub fn Station.sent_as(self) -> Str { @original else @section }

pub const max_stations = 200

pub type Stations = List<Station>
  where 2 <= it.size <= max_stations, every i in 1..it.size { it[i - 1].chainage < it[i].chainage }

// One area at one station.
data Reading { chainage: Chainage, area: Area }

// The volume from `start` up to `place`, but not past `end`, in half cubic centimetres. A whole
// span is a whole number of those. So only the last part of a running total drops a fraction, and
// that can't change which litre is nearest (`is_rounded_once`).
fn volume_in_span(start: Reading, end: Reading, place: Chainage) -> Int {
  claim result == exact_span(start, end, place)

  if place <= start.chainage or end.chainage <= start.chainage { return 0 }
  length = i128((end.chainage - start.chainage).units)
  done = i128((min(place, end.chainage) - start.chainage).units)
  weighted = start.area.units * done * (2 * length - done) + end.area.units * done * done
  Int(weighted / length)
}

// The running total from the first station.
fn volume_up_to(readings: [Reading], place: Chainage) -> CubicMetres {
  claim result.units == litres_up_to(readings, place)

  var total = 0
  for i in 1..readings.size {
    invariant total == exact_total(readings, i, place)

    total += volume_in_span(readings[i - 1], readings[i], place)
  }

  CubicMetres.units((total + 1000) / 2000)
}

fn readings(stations: Stations, area: fn(Quantities<Area>) -> Area) -> List<Reading> {
  stations.map(station => Reading { chainage: station.chainage, area: area(station.areas) })
}

fn volume(
  stations: Stations,
  from: Chainage,
  to: Chainage,
  area: fn(Quantities<Area>) -> Area,
) -> CubicMetres {
  along = readings(stations, area)
  volume_up_to(along, to) - volume_up_to(along, from)
}

fn volumes(stations: Stations, from: Chainage, to: Chainage) -> Quantities<CubicMetres> {
  Quantities {
    excavated: volume(stations, from, to, it => it.excavated),
    underbreak: volume(stations, from, to, it => it.underbreak),
    tolerated_excess: volume(stations, from, to, it => it.tolerated_excess),
    paid_excess: volume(stations, from, to, it => it.paid_excess),
    unpaid_excess: volume(stations, from, to, it => it.unpaid_excess),
  }
}

fn cost(volume: CubicMetres, price: Price) -> Francs {
  Francs.units(Int((i128(volume.units) * price.units + 500) / 1000))
}

// What the contract pays for the excess between two places.
pub fn amount(stations: Stations, price: Price, from: Chainage, to: Chainage) -> Francs {
  paid = readings(stations, it => it.paid_excess)
  cost(volume_up_to(paid, to), price) - cost(volume_up_to(paid, from), price)
}

pub data Estimate { from: Chainage, to: Chainage, volumes: Quantities<CubicMetres>, amount: Francs }
pub Estimate is Json

pub fn estimate(stations: Stations, price: Price, from: Chainage, to: Chainage) -> Estimate {
  claim result.from == from and result.to == to and is_right(result, stations, price)
  claim result.amount.units
    == running_amount(stations, price, to) - running_amount(stations, price, from)

  Estimate {
    from,
    to,
    volumes: volumes(stations, from, to),
    amount: amount(stations, price, from, to),
  }
}

// ## Proofs

// Whether each volume comes from the stations' areas of the same name, and the amount from the paid
// excess alone.
pub spec fn is_right(found: Estimate, stations: [Station], price: Price) -> Bool {
  opaque
  Estimate { from, to, volumes, amount } = found
  paid = areas_along(stations, it => it.paid_excess)
  volumes.excavated.units == litres_between(areas_along(stations, it => it.excavated), from, to)
    and volumes.underbreak.units
      == litres_between(areas_along(stations, it => it.underbreak), from, to)
    and volumes.tolerated_excess.units
      == litres_between(areas_along(stations, it => it.tolerated_excess), from, to)
    and volumes.paid_excess.units == litres_between(paid, from, to)
    and volumes.unpaid_excess.units
      == litres_between(areas_along(stations, it => it.unpaid_excess), from, to)
    and amount.units == centimes_up_to(paid, to, price) - centimes_up_to(paid, from, price)
}

// What a survey pays from its first station up to a place, in centimes.
pub spec fn running_amount(stations: [Station], price: Price, place: Chainage) -> Int {
  opaque
  centimes_up_to(areas_along(stations, it => it.paid_excess), place, price)
}

spec fn areas_along(stations: [Station], area: fn(Quantities<Area>) -> Area) -> [Reading] {
  stations.map(station => Reading { chainage: station.chainage, area: area(station.areas) })
}

spec fn litres_up_to(readings: [Reading], place: Chainage) -> Int {
  (exact_total(readings, readings.size, place) + 1000) / 2000
}

spec fn litres_between(readings: [Reading], from: Chainage, to: Chainage) -> Int {
  litres_up_to(readings, to) - litres_up_to(readings, from)
}

spec fn centimes_up_to(readings: [Reading], place: Chainage, price: Price) -> Int {
  (litres_up_to(readings, place) * price.units + 500) / 1000
}

// Twice the integral, over the first `done` of `length`, of an area that goes evenly from `a` to
// `b`.
spec fn swept(a: Int, b: Int, length: Int, done: Int) -> Int {
  if length <= 0 or done <= 0 { return 0 }
  (a * done * (2 * length - done) + b * done * done) / length
}

spec fn exact_span(start: Reading, end: Reading, place: Chainage) -> Int {
  length = end.chainage.units - start.chainage.units
  swept(start.area.units, end.area.units, length, min(place.units - start.chainage.units, length))
}

// The total of the spans between the first `count` readings.
spec fn exact_total(readings: [Reading], count: Int, place: Chainage) -> Int {
  if count < 2 or count > readings.size { return 0 }
  exact_total(readings, count - 1, place)
    + exact_span(readings[count - 2], readings[count - 1], place)
}

// A whole span's volume is its length times the mean of its end areas.
pub proof fn whole_span(a: Int, b: Int, length: Int) {
  require a >= 0, b >= 0, length > 0
  claim swept(a, b, length, length) == length * (a + b)
}

// Twice the volume between the first `count` readings, by the mean of each span's end areas.
spec fn trapezoids(readings: [Reading], count: Int) -> Int {
  claim if is_in_order(readings) { result >= 0 }

  if count < 2 or count > readings.size { return 0 }
  (start, end) = (readings[count - 2], readings[count - 1])
  trapezoids(readings, count - 1)
    + (end.chainage.units - start.chainage.units) * (start.area.units + end.area.units)
}

spec fn is_in_order(readings: [Reading]) -> Bool {
  every i in 1..readings.size { readings[i - 1].chainage < readings[i].chainage }
}

// A running total is the true volume, rounded half up to a litre. This claim divides nothing, so it
// can't share a dropped fraction with the code. `place` is in the span that ends at reading `i`.
pub proof fn is_rounded_once(readings: [Reading], i: Int, place: Chainage) {
  require is_in_order(readings), 1 <= i < readings.size
  require readings[i - 1].chainage <= place <= readings[i].chainage

  spec (a, b) = (readings[i - 1].area.units, readings[i].area.units)
  spec length = readings[i].chainage.units - readings[i - 1].chainage.units
  spec done = place.units - readings[i - 1].chainage.units

  // Both of these are in cubic centimetres, times 2 * length.
  spec truth = trapezoids(readings, i) * length + 2 * a * done * length + (b - a) * done * done
  spec half_litre = 1000 * length
  claim if volume_up_to(readings, place) returns total {
    (2 * total.units - 1) * half_litre <= truth < (2 * total.units + 1) * half_litre
  }

  spans_before(readings, i, place)
  spans_after(readings, i + 1, readings.size, place)
  spec part = a * done * (2 * length - done) + b * done * done
  prove part >= 0
  prove exact_total(readings, i + 1, place) == trapezoids(readings, i) + part / length
}

proof fn spans_before(readings: [Reading], count: Int, place: Chainage) {
  require is_in_order(readings), 1 <= count <= readings.size, readings[count - 1].chainage <= place
  claim exact_total(readings, count, place) == trapezoids(readings, count)

  if count >= 2 { spans_before(readings, count - 1, place) }
}

proof fn spans_after(readings: [Reading], count: Int, more: Int, place: Chainage) {
  require is_in_order(readings), 1 <= count <= more <= readings.size
  require place <= readings[count - 1].chainage
  claim exact_total(readings, more, place) == exact_total(readings, count, place)
  decreases more - count

  if count < more { spans_after(readings, count + 1, more, place) }
}

proof fn swept_grows(a: Int, b: Int, length: Int, less: Int, more: Int) {
  require a >= 0, b >= 0, less <= more <= length
  claim 0 <= swept(a, b, length, less) <= swept(a, b, length, more)

  prove (more - less) * (2 * length - more - less) >= 0
}

proof fn total_grows(readings: [Reading], count: Int, from: Chainage, to: Chainage) {
  require from <= to
  claim 0 <= exact_total(readings, count, from) <= exact_total(readings, count, to)

  if 2 <= count <= readings.size {
    total_grows(readings, count - 1, from, to)
    (start, end) = (readings[count - 2], readings[count - 1])
    length = end.chainage.units - start.chainage.units
    (less, more) = (from.units - start.chainage.units, to.units - start.chainage.units)
    swept_grows(start.area.units, end.area.units, length, min(less, length), min(more, length))
  }
}

// Cutting a length in two neither adds nor loses a centime.
pub proof fn parts_add_up(stations: Stations, price: Price, a: Chainage, b: Chainage, c: Chainage) {
  claim amount(stations, price, a, b) + amount(stations, price, b, c)
    == amount(stations, price, a, c)
}

// No length has a negative amount, which would take away from what's owed for another.
pub proof fn is_never_negative(stations: Stations, price: Price, from: Chainage, to: Chainage) {
  require from <= to
  claim amount(stations, price, from, to) >= 0

  paid = readings(stations, it => it.paid_excess)
  total_grows(paid, paid.size, from, to)
}
