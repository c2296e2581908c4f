// The order in which a tool crimped its serials. It differs from one cavity to another, since a
// tool may crimp one cavity on a batch of harnesses, and then the next cavity in another order.
//
// This file defines that order, and `is_next` is what the rule for flags means by "consecutive".
// The parts have an index that answers it quickly, and the proof that the two agree.
import ./results { Cavity, Row }

part crimp_order_index, crimp_order_proofs

// The file's order decides between equal times, and so it's kept if there are no times.
pub fn sorted_by_crimp_time(rows: [Row]) -> List<Row> {
  claim result.sorted(was_crimped_before) and keeps_ties(result, rows, was_crimped_before)

  rows.sorted_by(row => row.crimped_at else Moment.epoch())
}

spec fn was_crimped_before(a: Row, b: Row) -> Bool {
  (a.crimped_at else Moment.epoch()) < (b.crimped_at else Moment.epoch())
}

// Where a serial goes in one cavity's order. Between equal times, the serial that the tool started
// on first comes first, so `earliest_crimp` is the index of the tool's earliest crimp of any
// cavity.
data Place { serial: Text, time: Moment, earliest_crimp: Int }

fn Place.is_before(self, other: Place) -> Bool {
  @time < other.time or (@time == other.time and @earliest_crimp < other.earliest_crimp)
}

// A serial goes by the tool's earliest crimp of this cavity on it, or else of any cavity. It has no
// place if the tool never crimped it. `crimps` is sorted by time.
spec fn place_of(crimps: [Row], tool: Text, cavity: Cavity, serial: Text) -> Place? {
  earliest = try crimps.find_where(row => row.tool == tool and row.serial == serial)
  own = crimps.find_where(row => row.tool == tool and row.serial == serial and row.cavity == cavity)
  Place {
    serial,
    time: crimps[own else earliest].crimped_at else Moment.epoch(),
    earliest_crimp: earliest,
  }
}

// Whether `next` comes after `serial` in this cavity's order, with none of the tool's between them.
pub spec fn is_next(crimps: [Row], tool: Text, cavity: Cavity, serial: Text, next: Text) -> Bool {
  from = place_of(crimps, tool, cavity, serial) else return false
  to = place_of(crimps, tool, cavity, next) else return false
  from.is_before(to) and every other: Text {
    if place_of(crimps, tool, cavity, other) is some(place) {
      not (from.is_before(place) and place.is_before(to))
    }
  }
}

pub spec fn was_crimped(crimps: [Row], tool: Text, cavity: Cavity, serial: Text) -> Bool {
  any row in crimps {
    row.tool == tool and row.serial == serial and row.cavity == cavity
  }
}
