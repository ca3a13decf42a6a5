import ./shapes { paying }
import ./units { Metres, SquareMetres, first_chainage, last_chainage }

fn station(chainage: Chainage, paid: Area) -> Station {
  Station { section: "", chainage, areas: paying(paid) }
}

test "a span's volume is its length times the mean of its end areas" {
  stations: Stations = [station(10, 1), station(14, 3), station(15, 0)]
  expect volumes(stations, 10, 15) == Quantities<CubicMetres> {
    excavated: 250,
    underbreak: 0,
    tolerated_excess: 10,
    paid_excess: 9.5,
    unpaid_excess: 0,
  }

  expect amount(stations, 185.5, 10, 15) == 1762.25
}

test "part of a span follows the area there, and not the span's mean" {
  stations: Stations = [station(0, 0), station(10, 2)]
  expect volumes(stations, 0, 5).paid_excess == 2.5 and volumes(stations, 5, 10).paid_excess == 7.5
}

test "nothing is paid outside the stations" {
  stations: Stations = [station(0, 1), station(10, 1)]
  expect amount(stations, 100, -5, 0) == 0 and amount(stations, 100, 10, 15) == 0
}

test "half a centime rounds up" {
  expect amount([station(0, 0.001), station(1, 0.001)], 5, 0, 1) == 0.01
  expect amount([station(0, 0.001), station(1, 0.001)], 4.99, 0, 1) == 0
}

test "half a litre rounds up, even if it's made of two spans' half cubic centimetres" {
  // These hold 499,249.5 and 501,250.5 cm³.
  stations: Stations = [station(0, 0.499), station(2.001, 0), station(4.002, 0.501)]
  expect volumes(stations, 0, 4.002).paid_excess == 1.001
  expect amount(stations, 200, 0, 4.002) == 200.2
}

test "the largest survey can be priced" {
  stations: Stations = [station(first_chainage, 10_000), station(last_chainage, 10_000)]
  expect amount(stations, 100_000, first_chainage, last_chainage) == 2_000_000_000_000_000
}

type Step = Int where 1 <= it <= 300
type Spans = List<(Step, u16)> where 1 <= it.size <= 6

test "it matches adding up each millimetre" (spans: Spans, cut: Step, price: Price) {
  var stations: List<Station> = [station(0, 1)], area = 1.0, end = 0, expected = 0.0
  for (length, thousandths) in spans {
    next_area = F64(thousandths) / 1000
    for i in 0..length {
      share = (F64(i) + 0.5) / F64(length)
      if end + i >= cut { expected += (area + (next_area - area) * share) / 1000 }
    }

    area = next_area
    end += length
    stations.push(station(Metres.units(end), SquareMetres.units(thousandths)))
  }

  from = Metres.units(cut)
  paid = F64(volumes(stations, from, 10).paid_excess)
  expect paid.is_near(expected, 0.00101)
  expect F64(amount(stations, price, from, 10)).is_near(paid * F64(price), 0.0101)
}
