// Finds the next serial in a cavity's order, without searching all the crimps as `is_next` does.
part of crimp_order

type FirstCrimps = Map<(Text, Text), Int>  // by tool and serial
type PlacesByCavity = Map<(Text, Cavity), Map<Text, Place>>

// A list of all the tool's serials for each cavity would take too long to make. So a cavity has
// just the serials that it was crimped on, and the others are looked up in the tool's list.
pub type CrimpOrder {
  pub readonly crimps: List<Row>,
  first_crimps: FirstCrimps,
  by_tool: Map<Text, List<Place>>,
  by_cavity: PlacesByCavity,
}
  claim every tool: Text { are_first_places(@by_tool.get(tool) else [], @crimps, tool) }
  claim are_own_places(@by_cavity, @crimps)
  claim are_first_crimps(@first_crimps, @crimps)

pub fn CrimpOrder.new(rows: [Row]) -> CrimpOrder {
  claim result.crimps == sorted_by_crimp_time(rows)

  crimps = sorted_by_crimp_time(rows)
  first_crimps = find_first_crimps(crimps)
  CrimpOrder {
    by_tool: places_by_tool(crimps, first_crimps),
    by_cavity: places_by_cavity(crimps, first_crimps),
    first_crimps,
    crimps,
  }
}

// Maps each of `serials` to the next in the cavity's order, if that's one of them too. The map is
// in that order.
pub fn CrimpOrder.links(
  self,
  tool: Text,
  cavity: Cavity,
  serials: Map<Text, Int>,
) -> Map<Text, Text> {
  proved require serials.size > 0
  proved require every serial, _ in serials { was_crimped(@crimps, tool, cavity, serial) }
  claim every serial: Text, next: Text {
    (result.get(serial) == next)
      == (serials.has(serial)
        and serials.has(next)
        and is_next(@crimps, tool, cavity, serial, next))
  }

  // The tool crimped this cavity on some serial, so both lookups find their keys.
  spec known = serials.keys()[0]
  prove own_place(@by_cavity, tool, cavity, known) is not none
  prove first_place(@crimps, tool, known) is some(place) and (@by_tool.get(tool) else []).has(place)

  own = @by_cavity[(tool, cavity)]
  firsts = @by_tool[tool]
  places = in_order(own)
  prove is_own_order(places, @crimps, tool, cavity)

  var links = Map<Text, Text>()
  for at in 1..places.size {
    invariant every serial, next in links {
      serials.has(serial) and serials.has(next) and is_next(@crimps, tool, cavity, serial, next)
    }

    invariant every i in 1..at {
      if serials.has(places[i - 1].serial)
          and serials.has(places[i].serial)
          and is_next(@crimps, tool, cavity, places[i - 1].serial, places[i].serial) {
        links.get(places[i - 1].serial) == places[i].serial
      }
    }

    proof neighbors(@crimps, tool, cavity, firsts, places, at)
    from = places[at - 1]
    to = places[at]
    if serials.has(from.serial) and serials.has(to.serial) and is_unbroken(firsts, own, from, to) {
      links[from.serial] = to.serial
    }
  }

  prove every serial: Text, next: Text {
    if serials.has(serial) and serials.has(next) and is_next(@crimps, tool, cavity, serial, next) {
      any at in 1..places.size {
        places[at - 1].serial == serial and places[at].serial == next
      }
    }
  } by {
    next_is_neighbor(@crimps, tool, cavity, places, serial, next)
  }

  links
}

// A key to list findings by. The tool that started first comes first, and then the serial that it
// started on first.
pub fn CrimpOrder.rank(self, tool: Text, serial: Text) -> (Int, Int) {
  proved require any row in @crimps { row.tool == tool and row.serial == serial }
  claim never panics

  prove first_place(@crimps, tool, serial) is some(place)
    and (@by_tool.get(tool) else []).has(place)

  (@by_tool[tool][0].first_crimp, @first_crimps[(tool, serial)])
}

fn in_order(own: Map<Text, Place>) -> List<Place> {
  proved require every serial, place in own { place.serial == serial }
  proved require every a, place in own, b, other in own {
    a == b or place.first_crimp != other.first_crimp
  }

  claim is_ascending(result)
  claim every place: Place { result.has(place) == (own.get(place.serial) == place) }

  var places = own.values()
  places.sort_by(place => (place.time, place.first_crimp))
  places
}

// Whether no serial without the cavity comes between two places in its order.
fn is_unbroken(firsts: [Place], own: Map<Text, Place>, from: Place, to: Place) -> Bool {
  proved require is_ascending(firsts)
  claim result == every place in firsts {
    own.has(place.serial) or not (from.is_before(place) and place.is_before(to))
  }

  later = firsts[firsts.partition_point(place => not from.is_before(place))..]
  later[..later.partition_point(place => place.is_before(to))].all(place => own.has(place.serial))
}

fn find_first_crimps(crimps: [Row]) -> FirstCrimps {
  claim are_first_crimps(result, crimps)

  var firsts = Map<(Text, Text), Int>()
  for at, row in crimps { _ = firsts.get_or_insert((row.tool, row.serial), at) }

  firsts
}

fn places_by_tool(crimps: [Row], first_crimps: FirstCrimps) -> Map<Text, List<Place>> {
  proved require crimps.sorted(was_crimped_before), are_first_crimps(first_crimps, crimps)
  claim every tool: Text { are_first_places(result.get(tool) else [], crimps, tool) }

  var by_tool = Map<Text, List<Place>>()
  for at, row in crimps {
    invariant every tool: Text { is_ascending(by_tool.get(tool) else []) }
    invariant every tool: Text, place: Place {
      (by_tool.get(tool) else []).has(place)
        == (first_place(crimps, tool, place.serial) == place and place.first_crimp < at)
    }

    if first_crimps[(row.tool, row.serial)] != at { continue }
    by_tool.get_or_insert(row.tool, []).push(place_at(row, at))
  }

  by_tool
}

fn places_by_cavity(crimps: [Row], first_crimps: FirstCrimps) -> PlacesByCavity {
  proved require are_first_crimps(first_crimps, crimps)
  claim are_own_places(result, crimps)

  var by_cavity = Map<(Text, Cavity), Map<Text, Place>>()
  for at, row in crimps {
    invariant every tool: Text, cavity: Cavity, serial: Text {
      own_place(by_cavity, tool, cavity, serial)
        == if was_crimped(crimps[..at], tool, cavity, serial) {
          place_of(crimps, tool, cavity, serial)
        } else {
          none
        }
    }

    edit own = by_cavity.get_or_insert((row.tool, row.cavity), Map())
    if own.has(row.serial) { continue }
    own[row.serial] = place_at(row, first_crimps[(row.tool, row.serial)])
  }

  by_cavity
}

fn place_at(row: Row, first_crimp: Int) -> Place {
  Place { serial: row.serial, time: row.crimped_at else Moment.epoch(), first_crimp }
}
