// Finds each serial and cavity's first test, which a repair can't hide.
import ./results { Cavity, Row }

pub data FirstFailure { row: Row, is_repaired: Bool }

// The first row for each serial and cavity, in the file's order.
pub fn find(rows: [Row]) -> List<Row> {
  var firsts = List<Row>(), seen = Set<(Text, Cavity)>()
  for row in rows {
    if seen.has((row.serial, row.cavity)) { continue }
    seen.add((row.serial, row.cavity))
    firsts.push(row)
  }

  firsts
}

// The first tests that failed. `standing` has the failures that no later row retests, so a serial
// and cavity that isn't among them passed in the end.
pub fn failures(firsts: [Row], standing: [Row]) -> List<FirstFailure> {
  still_failing = Set.of(standing.map(row => (row.serial, row.cavity)))
  firsts
    .filter(row => row.has_failed)
    .map(row => FirstFailure { row, is_repaired: not still_failing.has((row.serial, row.cavity)) })
}
