// The order in which a tool crimped its serials. It differs from one cavity to another, since a
// tool may crimp one cavity on a batch of harnesses, and then the next cavity in another order.
import ./results { Cavity, Row }

// The file's order decides between equal times, and so it's kept if there are no times.
pub fn sorted_by_crimp_time(rows: [Row]) -> List<Row> {
  claim result.sorted(was_crimped_before) and keeps_ties(result, rows, was_crimped_before)

  rows.sorted_by(row => row.crimped_at else Moment.epoch())
}

spec fn was_crimped_before(a: Row, b: Row) -> Bool {
  (a.crimped_at else Moment.epoch()) < (b.crimped_at else Moment.epoch())
}

// Where a serial goes in one cavity's order. Between equal times, the serial that the tool started
// on first comes first, so `first_crimp` is the index of the tool's earliest crimp of any cavity.
data Place { serial: Text, time: Moment, first_crimp: Int }

fn Place.is_before(self, other: Place) -> Bool {
  @time < other.time or (@time == other.time and @first_crimp < other.first_crimp)
}

// A serial goes by the tool's earliest crimp of this cavity on it, or else of any cavity. It has no
// place if the tool never crimped it. `crimps` is sorted by time.
spec fn place_of(crimps: [Row], tool: Text, cavity: Cavity, serial: Text) -> Place? {
  first = try crimps.find_where(row => row.tool == tool and row.serial == serial)
  own = crimps.find_where(row => row.tool == tool and row.serial == serial and row.cavity == cavity)
  Place { serial, time: crimps[own else first].crimped_at else Moment.epoch(), first_crimp: first }
}

// Whether `next` comes after `serial` in this cavity's order, with none of the tool's between them.
pub spec fn is_next(crimps: [Row], tool: Text, cavity: Cavity, serial: Text, next: Text) -> Bool {
  from = place_of(crimps, tool, cavity, serial) else return false
  to = place_of(crimps, tool, cavity, next) else return false
  from.is_before(to) and every other: Text {
    if place_of(crimps, tool, cavity, other) is some(place) {
      not (from.is_before(place) and place.is_before(to))
    }
  }
}

pub spec fn was_crimped(crimps: [Row], tool: Text, cavity: Cavity, serial: Text) -> Bool {
  any row in crimps {
    row.tool == tool and row.serial == serial and row.cavity == cavity
  }
}

// A serial's place in the order of any cavity that the tool didn't crimp on it.
spec fn first_place(crimps: [Row], tool: Text, serial: Text) -> Place? {
  first = try crimps.find_where(row => row.tool == tool and row.serial == serial)
  Place { serial, time: crimps[first].crimped_at else Moment.epoch(), first_crimp: first }
}

type FirstCrimps = Map<(Text, Text), Int>  // by tool and serial
type PlacesByCavity = Map<(Text, Cavity), Map<Text, Place>>

// A list of all the tool's serials for each cavity would take too long to make. So a cavity has
// just the serials that it was crimped on, and the others are looked up in the tool's list.
pub type CrimpOrder {
  pub readonly crimps: List<Row>,
  first_crimps: FirstCrimps,
  by_tool: Map<Text, List<Place>>,
  by_cavity: PlacesByCavity,
}
  claim every tool: Text { are_first_places(@by_tool.get(tool) else [], @crimps, tool) }
  claim are_own_places(@by_cavity, @crimps)
  claim are_first_crimps(@first_crimps, @crimps)

spec fn are_first_crimps(firsts: FirstCrimps, crimps: [Row]) -> Bool {
  every tool: Text, serial: Text {
    firsts.get((tool, serial))
      == crimps.find_where(row => row.tool == tool and row.serial == serial)
  }
}

spec fn are_first_places(places: [Place], crimps: [Row], tool: Text) -> Bool {
  is_ascending(places) and every place: Place {
    places.has(place) == (first_place(crimps, tool, place.serial) == place)
  }
}

spec fn is_ascending(places: [Place]) -> Bool {
  every i in 0..places.size, j in 0..i { places[j].is_before(places[i]) }
}

spec fn are_own_places(by_cavity: PlacesByCavity, crimps: [Row]) -> Bool {
  every tool: Text, cavity: Cavity, serial: Text {
    own_place(by_cavity, tool, cavity, serial)
      == if was_crimped(crimps, tool, cavity, serial) {
        place_of(crimps, tool, cavity, serial)
      } else {
        none
      }
  }
}

spec fn own_place(by_cavity: PlacesByCavity, tool: Text, cavity: Cavity, serial: Text) -> Place? {
  own = try by_cavity.get((tool, cavity))
  own.get(serial)
}

pub fn CrimpOrder.new(rows: [Row]) -> CrimpOrder {
  claim result.crimps == sorted_by_crimp_time(rows)

  crimps = sorted_by_crimp_time(rows)
  first_crimps = find_first_crimps(crimps)
  CrimpOrder {
    by_tool: places_by_tool(crimps, first_crimps),
    by_cavity: places_by_cavity(crimps, first_crimps),
    first_crimps,
    crimps,
  }
}

// Maps each of `serials` to the next in the cavity's order, if that's one of them too. The map is
// in that order.
pub fn CrimpOrder.links(
  self,
  tool: Text,
  cavity: Cavity,
  serials: Map<Text, Int>,
) -> Map<Text, Text> {
  proved require serials.size > 0
  proved require every serial, _ in serials { was_crimped(@crimps, tool, cavity, serial) }
  claim every serial: Text, next: Text {
    (result.get(serial) == next)
      == (serials.has(serial)
        and serials.has(next)
        and is_next(@crimps, tool, cavity, serial, next))
  }

  // The tool crimped this cavity on some serial, so both lookups find their keys.
  spec known = serials.keys()[0]
  prove own_place(@by_cavity, tool, cavity, known) is not none
  prove first_place(@crimps, tool, known) is some(place) and (@by_tool.get(tool) else []).has(place)

  own = @by_cavity[(tool, cavity)]
  firsts = @by_tool[tool]
  places = in_order(own)
  prove is_own_order(places, @crimps, tool, cavity)

  var links = Map<Text, Text>()
  for at in 1..places.size {
    invariant every serial, next in links {
      serials.has(serial) and serials.has(next) and is_next(@crimps, tool, cavity, serial, next)
    }

    invariant every i in 1..at {
      if serials.has(places[i - 1].serial)
          and serials.has(places[i].serial)
          and is_next(@crimps, tool, cavity, places[i - 1].serial, places[i].serial) {
        links.get(places[i - 1].serial) == places[i].serial
      }
    }

    proof neighbors(@crimps, tool, cavity, firsts, places, at)
    from = places[at - 1]
    to = places[at]
    if serials.has(from.serial) and serials.has(to.serial) and is_unbroken(firsts, own, from, to) {
      links[from.serial] = to.serial
    }
  }

  prove every serial: Text, next: Text {
    if serials.has(serial) and serials.has(next) and is_next(@crimps, tool, cavity, serial, next) {
      any at in 1..places.size {
        places[at - 1].serial == serial and places[at].serial == next
      }
    }
  } by {
    next_is_neighbor(@crimps, tool, cavity, places, serial, next)
  }

  links
}

spec fn is_own_order(places: [Place], crimps: [Row], tool: Text, cavity: Cavity) -> Bool {
  is_ascending(places) and every place: Place {
    places.has(place)
      == (was_crimped(crimps, tool, cavity, place.serial)
        and place_of(crimps, tool, cavity, place.serial) == place)
  }
}

// Only a serial without the cavity can come between two neighbors in the cavity's own list.
proof fn neighbors(
  crimps: [Row],
  tool: Text,
  cavity: Cavity,
  firsts: [Place],
  places: [Place],
  at: Int,
) {
  require are_first_places(firsts, crimps, tool), is_own_order(places, crimps, tool, cavity)
  require 1 <= at < places.size
  claim is_next(crimps, tool, cavity, places[at - 1].serial, places[at].serial)
    == every place in firsts {
      was_crimped(crimps, tool, cavity, place.serial)
        or not (places[at - 1].is_before(place) and place.is_before(places[at]))
    }

  from = places[at - 1]
  prove place_of(crimps, tool, cavity, from.serial) == from by { prove places.has(from) }

  // Any serial's place is in one of the two lists.
  prove every serial: Text {
    if place_of(crimps, tool, cavity, serial) is some(place) {
      place.serial == serial
        and if was_crimped(crimps, tool, cavity, serial) {
          places.has(place)
        } else {
          firsts.has(place)
        }
    }
  }

  prove every place in firsts {
    was_crimped(crimps, tool, cavity, place.serial)
      or place_of(crimps, tool, cavity, place.serial) == place
  }
}

proof fn next_is_neighbor(
  crimps: [Row],
  tool: Text,
  cavity: Cavity,
  places: [Place],
  serial: Text,
  next: Text,
) {
  require is_own_order(places, crimps, tool, cavity)
  require was_crimped(crimps, tool, cavity, serial), was_crimped(crimps, tool, cavity, next)
  require is_next(crimps, tool, cavity, serial, next)
  claim any at in 1..places.size {
    places[at - 1].serial == serial and places[at].serial == next
  }

  from = place_of(crimps, tool, cavity, serial) else return
  to = place_of(crimps, tool, cavity, next) else return
  prove places.has(from) and places.has(to)

  // Whatever follows `from` in the list can't be before `to`, so it is `to`.
  at = places.find(from) else return
  prove place_of(crimps, tool, cavity, places[at + 1].serial) == places[at + 1]
}

// A key to list findings by. The tool that started first comes first, and then the serial that it
// started on first.
pub fn CrimpOrder.rank(self, tool: Text, serial: Text) -> (Int, Int) {
  proved require any row in @crimps { row.tool == tool and row.serial == serial }
  claim never panics

  prove first_place(@crimps, tool, serial) is some(place)
    and (@by_tool.get(tool) else []).has(place)

  (@by_tool[tool][0].first_crimp, @first_crimps[(tool, serial)])
}

fn in_order(own: Map<Text, Place>) -> List<Place> {
  proved require every serial, place in own { place.serial == serial }
  proved require every a, place in own, b, other in own {
    a == b or place.first_crimp != other.first_crimp
  }

  claim is_ascending(result)
  claim every place: Place { result.has(place) == (own.get(place.serial) == place) }

  var places = own.values()
  places.sort_by(place => (place.time, place.first_crimp))
  places
}

// Whether no serial without the cavity comes between two places in its order.
fn is_unbroken(firsts: [Place], own: Map<Text, Place>, from: Place, to: Place) -> Bool {
  proved require is_ascending(firsts)
  claim result == every place in firsts {
    own.has(place.serial) or not (from.is_before(place) and place.is_before(to))
  }

  later = firsts[firsts.partition_point(place => not from.is_before(place))..]
  later[..later.partition_point(place => place.is_before(to))].all(place => own.has(place.serial))
}

fn find_first_crimps(crimps: [Row]) -> FirstCrimps {
  claim are_first_crimps(result, crimps)

  var firsts = Map<(Text, Text), Int>()
  for at, row in crimps { _ = firsts.get_or_insert((row.tool, row.serial), at) }

  firsts
}

fn places_by_tool(crimps: [Row], first_crimps: FirstCrimps) -> Map<Text, List<Place>> {
  proved require crimps.sorted(was_crimped_before), are_first_crimps(first_crimps, crimps)
  claim every tool: Text { are_first_places(result.get(tool) else [], crimps, tool) }

  var by_tool = Map<Text, List<Place>>()
  for at, row in crimps {
    invariant every tool: Text { is_ascending(by_tool.get(tool) else []) }
    invariant every tool: Text, place: Place {
      (by_tool.get(tool) else []).has(place)
        == (first_place(crimps, tool, place.serial) == place and place.first_crimp < at)
    }

    if first_crimps[(row.tool, row.serial)] != at { continue }
    by_tool.get_or_insert(row.tool, []).push(place_at(row, at))
  }

  by_tool
}

fn places_by_cavity(crimps: [Row], first_crimps: FirstCrimps) -> PlacesByCavity {
  proved require are_first_crimps(first_crimps, crimps)
  claim are_own_places(result, crimps)

  var by_cavity = Map<(Text, Cavity), Map<Text, Place>>()
  for at, row in crimps {
    invariant every tool: Text, cavity: Cavity, serial: Text {
      own_place(by_cavity, tool, cavity, serial)
        == if was_crimped(crimps[..at], tool, cavity, serial) {
          place_of(crimps, tool, cavity, serial)
        } else {
          none
        }
    }

    edit own = by_cavity.get_or_insert((row.tool, row.cavity), Map())
    if own.has(row.serial) { continue }
    own[row.serial] = place_at(row, first_crimps[(row.tool, row.serial)])
  }

  by_cavity
}

fn place_at(row: Row, first_crimp: Int) -> Place {
  Place { serial: row.serial, time: row.crimped_at else Moment.epoch(), first_crimp }
}
