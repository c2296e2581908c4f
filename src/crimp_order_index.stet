// Finds the next serial in a cavity's order, without searching all the crimps as `is_next` does.
part of crimp_order

type EarliestCrimps = Map<(Text, Text), Int>            // by tool and serial
type OwnPlaces = Map<(Text, Cavity), Map<Text, Place>>  // by tool and cavity, and then by serial

// A list of all the tool's serials for each cavity would take too long to make. So a cavity has an
// *own place* just for each serial that it was crimped on. Any other serial has its *fallback
// place*, which is the same for all the tool's cavities, and so is kept once.
pub type CrimpOrder {
  pub readonly crimps: List<Row>,           // sorted by time
  fallback_places: Map<Text, List<Place>>,  // by tool, in order
  own_places: OwnPlaces,
}
  claim every tool: Text {
    are_fallback_places(@fallback_places.get(tool) else [], @crimps, tool)
  }
  claim are_own_places(@own_places, @crimps)

pub fn CrimpOrder.new(rows: [Row]) -> CrimpOrder {
  claim result.crimps == sorted_by_crimp_time(rows)

  crimps = sorted_by_crimp_time(rows)
  earliest_crimps = find_earliest_crimps(crimps)
  CrimpOrder {
    fallback_places: find_fallback_places(crimps, earliest_crimps),
    own_places: find_own_places(crimps, earliest_crimps),
    crimps,
  }
}

// Maps each of `serials` to the next in the cavity's order, if that's one of them too. The map is
// in that order.
pub fn CrimpOrder.links(self, tool: Text, cavity: Cavity, serials: Set<Text>) -> Map<Text, Text> {
  proved require serials.size > 0
  proved require every serial in serials { was_crimped(@crimps, tool, cavity, serial) }
  claim every serial: Text, next: Text {
    (result.get(serial) == next)
      == (serials.has(serial)
        and serials.has(next)
        and is_next(@crimps, tool, cavity, serial, next))
  }

  // The tool crimped this cavity on some serial, so both lookups find their keys.
  spec known = serials.keys()[0]
  prove own_place(@own_places, tool, cavity, known) is not none
  prove fallback_place(@crimps, tool, known) is some(place)
    and (@fallback_places.get(tool) else []).has(place)

  own = @own_places[(tool, cavity)]
  fallbacks = @fallback_places[tool]
  places = in_order(own)
  prove is_own_order(places, @crimps, tool, cavity)

  var links = Map<Text, Text>()
  for at in 1..places.size {
    invariant every serial, next in links {
      serials.has(serial) and serials.has(next) and is_next(@crimps, tool, cavity, serial, next)
    }

    invariant every i in 1..at {
      if serials.has(places[i - 1].serial)
          and serials.has(places[i].serial)
          and is_next(@crimps, tool, cavity, places[i - 1].serial, places[i].serial) {
        links.get(places[i - 1].serial) == places[i].serial
      }
    }

    proof neighbors(@crimps, tool, cavity, fallbacks, places, at)
    from = places[at - 1]
    to = places[at]
    if serials.has(from.serial)
        and serials.has(to.serial)
        and is_unbroken(fallbacks, own, from, to) {
      links[from.serial] = to.serial
    }
  }

  prove every serial: Text, next: Text {
    if serials.has(serial) and serials.has(next) and is_next(@crimps, tool, cavity, serial, next) {
      any at in 1..places.size {
        places[at - 1].serial == serial and places[at].serial == next
      }
    }
  } by {
    next_is_neighbor(@crimps, tool, cavity, places, serial, next)
  }

  links
}

// The index in `crimps` of the earliest crimp by this row's tool.
pub fn CrimpOrder.tool_start(self, row: Row) -> Int {
  proved require @crimps.has(row)
  claim never panics

  prove fallback_place(@crimps, row.tool, row.serial) is some(place)
    and (@fallback_places.get(row.tool) else []).has(place)

  @fallback_places[row.tool][0].earliest_crimp
}

// The index in `crimps` of that tool's earliest crimp, of any cavity, on this row's serial.
pub fn CrimpOrder.serial_start(self, row: Row) -> Int {
  proved require @crimps.has(row)
  claim never panics

  prove own_place(@own_places, row.tool, row.cavity, row.serial) is not none

  @own_places[(row.tool, row.cavity)][row.serial].earliest_crimp
}

fn in_order(own: Map<Text, Place>) -> List<Place> {
  proved require every serial, place in own { place.serial == serial }
  proved require every a, place in own, b, other in own {
    a == b or place.earliest_crimp != other.earliest_crimp
  }

  claim is_ascending(result)
  claim every place: Place { result.has(place) == (own.get(place.serial) == place) }

  var places = own.values()
  places.sort_by(place => (place.time, place.earliest_crimp))
  places
}

// Whether no serial without the cavity comes between two places in its order.
fn is_unbroken(fallbacks: [Place], own: Map<Text, Place>, from: Place, to: Place) -> Bool {
  proved require is_ascending(fallbacks)
  claim result == every place in fallbacks {
    own.has(place.serial) or not (from.is_before(place) and place.is_before(to))
  }

  later = fallbacks[fallbacks.partition_point(place => not from.is_before(place))..]
  later[..later.partition_point(place => place.is_before(to))].all(place => own.has(place.serial))
}

fn find_earliest_crimps(crimps: [Row]) -> EarliestCrimps {
  claim are_earliest_crimps(result, crimps)

  var earliest_crimps = Map<(Text, Text), Int>()
  for at, row in crimps {
    _ = earliest_crimps.get_or_insert((row.tool, row.serial), at)
  }

  earliest_crimps
}

fn find_fallback_places(crimps: [Row], earliest_crimps: EarliestCrimps) -> Map<Text, List<Place>> {
  proved require crimps.sorted(was_crimped_before), are_earliest_crimps(earliest_crimps, crimps)
  claim every tool: Text { are_fallback_places(result.get(tool) else [], crimps, tool) }

  var by_tool = Map<Text, List<Place>>()
  for at, row in crimps {
    invariant every tool: Text { is_ascending(by_tool.get(tool) else []) }
    invariant every tool: Text, place: Place {
      (by_tool.get(tool) else []).has(place)
        == (fallback_place(crimps, tool, place.serial) == place and place.earliest_crimp < at)
    }

    if earliest_crimps[(row.tool, row.serial)] != at { continue }
    by_tool.get_or_insert(row.tool, []).push(place_at(row, at))
  }

  by_tool
}

fn find_own_places(crimps: [Row], earliest_crimps: EarliestCrimps) -> OwnPlaces {
  proved require are_earliest_crimps(earliest_crimps, crimps)
  claim are_own_places(result, crimps)

  var by_cavity = Map<(Text, Cavity), Map<Text, Place>>()
  for at, row in crimps {
    invariant every tool: Text, cavity: Cavity, serial: Text {
      own_place(by_cavity, tool, cavity, serial)
        == if was_crimped(crimps[..at], tool, cavity, serial) {
          place_of(crimps, tool, cavity, serial)
        } else {
          none
        }
    }

    edit own = by_cavity.get_or_insert((row.tool, row.cavity), Map())
    if own.has(row.serial) { continue }
    own[row.serial] = place_at(row, earliest_crimps[(row.tool, row.serial)])
  }

  by_cavity
}

fn place_at(row: Row, earliest_crimp: Int) -> Place {
  Place { serial: row.serial, time: row.crimped_at else Moment.epoch(), earliest_crimp }
}
