// Finds the cavities that failed too often within a stretch of their first tests.
import ./results { Cavity, Row }
import ./streaks { sorted_by_crimp_time }
import ./tally { tie_order }

// The K and N of `--watch K/N`.
pub data Threshold { failures: Int, tests: Int } where 2 <= failures <= tests <= 999

pub Threshold is Shown, FromText {
  misfit = "must be K/N, such as 3/10, with 2 <= K <= N <= 999"

  fn text(self) -> Text { "{@failures}/{@tests}" }

  fn read(text: Str) -> Threshold? {
    (before, after) = text.cut('/')
    failures = try before.parse_digits(10)
    tests = try (try after).parse_digits(10)
    if 2 <= failures <= tests <= 999 { Threshold { failures, tests } } else { none }
  }
}

// Consecutive first tests of one tool and cavity.
pub data Stretch { failed: Int, tested: Int, first_serial: Text, last_serial: Text }

// One line of the list. `failed` and `tested` are of all the first tests of its tool and cavity.
pub data Watched { tool: Text, cavity: Cavity, worst: Stretch, failed: Int, tested: Int }

// `firsts` has only first tests, in the file's order.
pub fn find(firsts: [Row], threshold: Threshold) -> List<Watched> {
  var list = List<Watched>()
  for (tool, cavity), tests in firsts.group_by(row => (row.tool, row.cavity)) {
    worst = worst_stretch(sorted_by_crimp_time(tests), threshold.tests)
    if worst.failed < threshold.failures { continue }
    failed = tests.count(row => row.has_failed)
    list.push(Watched { tool, cavity, worst, failed, tested: tests.size })
  }

  list.sort_by(watched => (-watched.worst.failed, tie_order(watched.tool, watched.cavity)))
  list
}

// The stretch with the most failures, or the earliest of several.
fn worst_stretch(tests: [Row], max_size: Int) -> Stretch {
  require tests.size > 0, max_size > 0

  // Each count comes from the one before it, so a longer stretch takes no more time.
  size = min(max_size, tests.size)
  var failed = tests[..size].count(row => row.has_failed)
  var most_failed = failed, worst_start = 0
  for start in 1..tests.size - size + 1 {
    failed += Int(tests[start + size - 1].has_failed) - Int(tests[start - 1].has_failed)
    if failed > most_failed {
      most_failed = failed
      worst_start = start
    }
  }

  Stretch {
    failed: most_failed,
    tested: size,
    first_serial: tests[worst_start].serial,
    last_serial: tests[worst_start + size - 1].serial,
  }
}
