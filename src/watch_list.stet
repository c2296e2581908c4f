// Finds the cavities that failed too often within a stretch of their first tests.
import ./crimp_order { sorted_by_crimp_time }
import ./results { Cavity, Row }
import ./tally { tie_order }

// The K and N of `--watch K/N`.
pub data Threshold { failures: Int, tests: Int } where 2 <= failures <= tests <= 999

pub Threshold is Shown, FromText {
  misfit = "must be K/N, such as 3/10, with 2 <= K <= N <= 999"

  fn text(self) -> Text { "{@failures}/{@tests}" }

  fn read(text: Str) -> Threshold? {
    (before, after) = text.cut('/')
    failures = try before.parse_digits(10)
    tests = try (try after).parse_digits(10)
    if 2 <= failures <= tests <= 999 { Threshold { failures, tests } } else { none }
  }
}

// Consecutive first tests of one tool and cavity.
pub data Stretch { failed: Int, tested: Int, first_serial: Text, last_serial: Text }

// One line of the list. `failed` and `tested` are of all the first tests of its tool and cavity.
pub data Watched { tool: Text, cavity: Cavity, worst: Stretch, failed: Int, tested: Int }

// `firsts` has only first tests, in the file's order.
pub fn find(firsts: [Row], threshold: Threshold) -> List<Watched> {
  claim is_watch_list(result, firsts, threshold)

  // No tool is blamed for fewer than K failures of its own, or twice for one cavity.
  claim every watched in result {
    firsts.count(
      row => row.tool == watched.tool and row.cavity == watched.cavity and row.has_failed
    ) >= threshold.failures
  }

  claim every i in 0..result.size, j in 0..i {
    result[i].tool != result[j].tool or result[i].cavity != result[j].cavity
  }

  var list = List<Watched>()
  groups = firsts.group_by(row => (row.tool, row.cavity))
  for (tool, cavity), tests in groups {
    invariant every watched in list {
      not _rest.has((watched.tool, watched.cavity)) and watched.is_true_of(firsts, threshold)
    }

    invariant every watched in list {
      firsts.count(
        row => row.tool == watched.tool and row.cavity == watched.cavity and row.has_failed
      ) >= threshold.failures
    }

    invariant every i in 0..list.size, j in 0..i {
      list[i].tool != list[j].tool or list[i].cavity != list[j].cavity
    }

    invariant every row in firsts {
      if not _rest.has((row.tool, row.cavity))
          and has_bad_stretch(tests_of(firsts, row.tool, row.cavity), threshold) {
        is_listed(list, row.tool, row.cavity)
      }
    }

    prove tests == firsts.filter(row => row.tool == tool and row.cavity == cavity)
    prove sorted_by_crimp_time(tests) == tests_of(firsts, tool, cavity)

    worst = worst_stretch(sorted_by_crimp_time(tests), threshold.tests)
    if worst.failed < threshold.failures { continue }
    failed = tests.count(row => row.has_failed)
    list.push(Watched { tool, cavity, worst, failed, tested: tests.size })
  }

  list.sort_by(watched => (-watched.worst.failed, tie_order(watched.tool, watched.cavity)))
  list
}

// A cavity is listed if and only if it has a stretch with at least K failures, and each line is
// true.
pub spec fn is_watch_list(list: [Watched], firsts: [Row], threshold: Threshold) -> Bool {
  every watched in list { watched.is_true_of(firsts, threshold) } and every row in firsts {
    is_listed(list, row.tool, row.cavity)
      == has_bad_stretch(tests_of(firsts, row.tool, row.cavity), threshold)
  }
}

spec fn is_listed(list: [Watched], tool: Text, cavity: Cavity) -> Bool {
  any watched in list { watched.tool == tool and watched.cavity == cavity }
}

spec fn Watched.is_true_of(self, firsts: [Row], threshold: Threshold) -> Bool {
  tests = tests_of(firsts, @tool, @cavity)
  @tested == tests.size
    and @failed == tests.count(row => row.has_failed)
    and @worst.is_worst_of(tests, threshold.tests)
    and @worst.failed >= threshold.failures
}

// The first tests of one tool and cavity, in the order of their own crimp times.
spec fn tests_of(firsts: [Row], tool: Text, cavity: Cavity) -> [Row] {
  sorted_by_crimp_time(firsts.filter(row => row.tool == tool and row.cavity == cavity))
}

spec fn has_bad_stretch(tests: [Row], threshold: Threshold) -> Bool {
  size = min(threshold.tests, tests.size)
  any start in 0..=tests.size - size { failures_in(tests, start, size) >= threshold.failures }
}

// No stretch has more failures, and no earlier one has as many.
spec fn Stretch.is_worst_of(self, tests: [Row], max_size: Int) -> Bool {
  0 < @tested == min(max_size, tests.size)
    and every start in 0..=tests.size - @tested { failures_in(tests, start, @tested) <= @failed }
    and any start in 0..=tests.size - @tested {
      failures_in(tests, start, @tested) == @failed
        and tests[start].serial == @first_serial
        and tests[start + @tested - 1].serial == @last_serial
        and every earlier in 0..start { failures_in(tests, earlier, @tested) < @failed }
    }
}

spec fn failures_in(tests: [Row], start: Int, size: Int) -> Int {
  (tests.slice(start, start + size) else []).count(row => row.has_failed)
}

proof fn stretch_slides(tests: [Row], start: Int, size: Int) {
  require 0 < start, 0 < size, start + size <= tests.size
  claim failures_in(tests, start, size)
    == failures_in(tests, start - 1, size)
      + Int(tests[start + size - 1].has_failed)
      - Int(tests[start - 1].has_failed)

  // Two neighboring stretches differ only at their ends.
  shared_tests = tests[start..start + size - 1]
  prove tests[start - 1..start - 1 + size] == [tests[start - 1]] + shared_tests

  // The later one gains a test at its end.
  prove tests[start..start + size] == shared_tests + [tests[start + size - 1]]
}

// The stretch with the most failures, or the earliest of several.
fn worst_stretch(tests: [Row], max_size: Int) -> Stretch {
  require tests.size > 0, max_size > 0
  claim result.is_worst_of(tests, max_size)
  claim result.failed <= tests.count(row => row.has_failed)

  // Each count comes from the one before it, so a longer stretch takes no more time.
  size = min(max_size, tests.size)
  var failed = tests[..size].count(row => row.has_failed)
  var most_failed = failed, worst_start = 0
  for start in 1..tests.size - size + 1 {
    invariant failed == failures_in(tests, start - 1, size)
    invariant 0 <= worst_start < start and most_failed == failures_in(tests, worst_start, size)
    invariant every at in 0..start { failures_in(tests, at, size) <= most_failed }
    invariant every at in 0..worst_start { failures_in(tests, at, size) < most_failed }

    proof stretch_slides(tests, start, size)
    failed += Int(tests[start + size - 1].has_failed) - Int(tests[start - 1].has_failed)
    if failed > most_failed {
      most_failed = failed
      worst_start = start
    }
  }

  Stretch {
    failed: most_failed,
    tested: size,
    first_serial: tests[worst_start].serial,
    last_serial: tests[worst_start + size - 1].serial,
  }
}
