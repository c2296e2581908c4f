// The order in which a tool crimped its serials. It differs from one cavity to another, since a
// tool may crimp one cavity on a batch of harnesses, and then the next cavity in another order.
import ./results { Cavity, Row }

// The file's order decides between equal times, and so it's kept if there are no times.
pub fn sorted_by_crimp_time(rows: [Row]) -> List<Row> {
  claim result.sorted(was_crimped_before) and keeps_ties(result, rows, was_crimped_before)

  rows.sorted_by(row => row.crimped_at else Moment.epoch())
}

spec fn was_crimped_before(a: Row, b: Row) -> Bool {
  (a.crimped_at else Moment.epoch()) < (b.crimped_at else Moment.epoch())
}

// Where a serial goes in one cavity's order. Between equal times, the serial that the tool started
// on first comes first, so `first_crimp` is the index of the tool's earliest crimp of any cavity.
data Place { serial: Text, time: Moment, first_crimp: Int }

fn Place.is_before(self, other: Place) -> Bool {
  @time < other.time or (@time == other.time and @first_crimp < other.first_crimp)
}

// A serial goes by the tool's earliest crimp of this cavity on it, or else of any cavity. It has no
// place if the tool never crimped it. `crimps` is sorted by time.
spec fn place_of(crimps: [Row], tool: Text, cavity: Cavity, serial: Text) -> Place? {
  first = try crimps.find_where(row => row.tool == tool and row.serial == serial)
  own = crimps.find_where(row => row.tool == tool and row.serial == serial and row.cavity == cavity)
  Place { serial, time: crimps[own else first].crimped_at else Moment.epoch(), first_crimp: first }
}

// Whether `next` comes after `serial` in this cavity's order, with none of the tool's between them.
pub spec fn is_next(crimps: [Row], tool: Text, cavity: Cavity, serial: Text, next: Text) -> Bool {
  from = place_of(crimps, tool, cavity, serial) else return false
  to = place_of(crimps, tool, cavity, next) else return false
  from.is_before(to) and every other: Text {
    if place_of(crimps, tool, cavity, other) is some(place) {
      not (from.is_before(place) and place.is_before(to))
    }
  }
}

type FirstCrimps = Map<(Text, Text), Int>  // by tool and serial

// A list of all the tool's serials for each cavity would take too long to make. So a cavity has
// just the serials that it was crimped on, and the others are looked up in the tool's list.
pub type CrimpOrder {
  pub readonly crimps: List<Row>,
  first_crimps: FirstCrimps,
  by_tool: Map<Text, List<Place>>,
  by_cavity: Map<(Text, Cavity), Map<Text, Place>>,
}

pub fn CrimpOrder.new(rows: [Row]) -> CrimpOrder {
  crimps = sorted_by_crimp_time(rows)
  first_crimps = find_first_crimps(crimps)
  CrimpOrder {
    by_tool: places_by_tool(crimps, first_crimps),
    by_cavity: places_by_cavity(crimps, first_crimps),
    first_crimps,
    crimps,
  }
}

// Maps each of `serials` to the next in the cavity's order, if that's one of them too. The map is
// in that order.
pub fn CrimpOrder.links(
  self,
  tool: Text,
  cavity: Cavity,
  serials: Map<Text, Int>,
) -> Map<Text, Text> {
  own = @by_cavity[(tool, cavity)]
  places = own.values().sorted_by(place => (place.time, place.first_crimp))
  var links = Map<Text, Text>()
  for at in 1..places.size {
    from = places[at - 1]
    to = places[at]
    if serials.has(from.serial)
        and serials.has(to.serial)
        and between(@by_tool[tool], from, to).all(place => own.has(place.serial)) {
      links[from.serial] = to.serial
    }
  }

  links
}

// The tool that started first comes first, and then the serial that it started on first.
pub fn CrimpOrder.rank(self, tool: Text, serial: Text) -> (Int, Int) {
  (@by_tool[tool][0].first_crimp, @first_crimps[(tool, serial)])
}

fn between(places: [Place], from: Place, to: Place) -> [Place] {
  later = places[places.partition_point(place => not from.is_before(place))..]
  later[..later.partition_point(place => place.is_before(to))]
}

fn find_first_crimps(crimps: [Row]) -> FirstCrimps {
  var firsts = Map<(Text, Text), Int>()
  for at, row in crimps { _ = firsts.get_or_insert((row.tool, row.serial), at) }
  firsts
}

fn places_by_tool(crimps: [Row], first_crimps: FirstCrimps) -> Map<Text, List<Place>> {
  var by_tool = Map<Text, List<Place>>()
  for at, row in crimps {
    if first_crimps[(row.tool, row.serial)] != at { continue }
    by_tool.get_or_insert(row.tool, []).push(place_at(row, at))
  }

  by_tool
}

fn places_by_cavity(
  crimps: [Row],
  first_crimps: FirstCrimps,
) -> Map<(Text, Cavity), Map<Text, Place>> {
  var by_cavity = Map<(Text, Cavity), Map<Text, Place>>()
  for row in crimps {
    edit own = by_cavity.get_or_insert((row.tool, row.cavity), Map())
    if own.has(row.serial) { continue }
    own[row.serial] = place_at(row, first_crimps[(row.tool, row.serial)])
  }

  by_cavity
}

fn place_at(row: Row, first_crimp: Int) -> Place {
  Place { serial: row.serial, time: row.crimped_at else Moment.epoch(), first_crimp }
}
