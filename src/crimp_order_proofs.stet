// What the index has to hold, and the lemmas which show that it then agrees with `is_next`.
part of crimp_order

// A serial's place in the order of any cavity that the tool didn't crimp on it.
spec fn fallback_place(crimps: [Row], tool: Text, serial: Text) -> Place? {
  earliest = try crimps.find_where(row => row.tool == tool and row.serial == serial)
  Place { serial, time: crimps[earliest].crimped_at else Moment.epoch(), earliest_crimp: earliest }
}

spec fn are_earliest_crimps(earliest_crimps: EarliestCrimps, crimps: [Row]) -> Bool {
  every tool: Text, serial: Text {
    earliest_crimps.get((tool, serial))
      == crimps.find_where(row => row.tool == tool and row.serial == serial)
  }
}

spec fn are_fallback_places(places: [Place], crimps: [Row], tool: Text) -> Bool {
  is_ascending(places) and every place: Place {
    places.has(place) == (fallback_place(crimps, tool, place.serial) == place)
  }
}

spec fn is_ascending(places: [Place]) -> Bool {
  every i in 0..places.size, j in 0..i { places[j].is_before(places[i]) }
}

spec fn are_own_places(by_cavity: OwnPlaces, crimps: [Row]) -> Bool {
  every tool: Text, cavity: Cavity, serial: Text {
    own_place(by_cavity, tool, cavity, serial)
      == if was_crimped(crimps, tool, cavity, serial) {
        place_of(crimps, tool, cavity, serial)
      } else {
        none
      }
  }
}

spec fn own_place(by_cavity: OwnPlaces, tool: Text, cavity: Cavity, serial: Text) -> Place? {
  own = try by_cavity.get((tool, cavity))
  own.get(serial)
}

spec fn is_own_order(places: [Place], crimps: [Row], tool: Text, cavity: Cavity) -> Bool {
  is_ascending(places) and every place: Place {
    places.has(place)
      == (was_crimped(crimps, tool, cavity, place.serial)
        and place_of(crimps, tool, cavity, place.serial) == place)
  }
}

// Only a serial without the cavity can come between two neighbors in the cavity's own list.
proof fn neighbors(
  crimps: [Row],
  tool: Text,
  cavity: Cavity,
  fallbacks: [Place],
  places: [Place],
  at: Int,
) {
  require are_fallback_places(fallbacks, crimps, tool), is_own_order(places, crimps, tool, cavity)
  require 1 <= at < places.size
  claim is_next(crimps, tool, cavity, places[at - 1].serial, places[at].serial)
    == every place in fallbacks {
      was_crimped(crimps, tool, cavity, place.serial)
        or not (places[at - 1].is_before(place) and place.is_before(places[at]))
    }

  from = places[at - 1]
  prove place_of(crimps, tool, cavity, from.serial) == from by { prove places.has(from) }

  // Any serial's place is in one of the two lists.
  prove every serial: Text {
    if place_of(crimps, tool, cavity, serial) is some(place) {
      place.serial == serial
        and if was_crimped(crimps, tool, cavity, serial) {
          places.has(place)
        } else {
          fallbacks.has(place)
        }
    }
  }

  prove every place in fallbacks {
    was_crimped(crimps, tool, cavity, place.serial)
      or place_of(crimps, tool, cavity, place.serial) == place
  }
}

proof fn next_is_neighbor(
  crimps: [Row],
  tool: Text,
  cavity: Cavity,
  places: [Place],
  serial: Text,
  next: Text,
) {
  require is_own_order(places, crimps, tool, cavity)
  require was_crimped(crimps, tool, cavity, serial), was_crimped(crimps, tool, cavity, next)
  require is_next(crimps, tool, cavity, serial, next)
  claim any at in 1..places.size {
    places[at - 1].serial == serial and places[at].serial == next
  }

  from = place_of(crimps, tool, cavity, serial) else return
  to = place_of(crimps, tool, cavity, next) else return
  prove places.has(from) and places.has(to)

  // Whatever follows `from` in the list can't be before `to`, so it is `to`.
  at = places.find(from) else return
  prove place_of(crimps, tool, cavity, places[at + 1].serial) == places[at + 1]
}
