// Finds the cavities that failed on three consecutive serials of one tool, which flag that tool.
import ./crimp_order { is_next, sorted_by_crimp_time }
import ./results { Cavity, Row }

pub data Streak { tool: Text, cavity: Cavity, first: Text, second: Text, third: Text }

type FailedCavities = Map<(Text, Text), Set<Cavity>>  // by tool and serial

// `rows` has to include the passes, and the results that a retest replaced, since their serials
// went through the tool too. `failures` has just the ones that count.
pub fn find(rows: [Row], failures: [Row]) -> List<Streak> {
  claim every streak: Streak { result.has(streak) == is_streak(streak, rows, failures) }

  // One bad harness can't count twice toward a flag, however often it's retested.
  claim every streak in result {
    streak.first != streak.second and streak.second != streak.third and streak.first != streak.third
  }

  failed = failed_cavities(failures)
  var streaks = List<Streak>()
  by_tool = serials_by_tool(sorted_by_crimp_time(rows))
  for tool, serials in by_tool {
    invariant every streak: Streak {
      streaks.has(streak) == (not _rest.has(streak.tool) and is_streak(streak, rows, failures))
    }

    streaks.append(streaks_of(tool, serials, failed))
  }

  streaks
}

// Whether its serials are next to each other in its cavity's order, and the cavity failed on each.
pub spec fn is_streak(streak: Streak, rows: [Row], failures: [Row]) -> Bool {
  crimps = sorted_by_crimp_time(rows)
  is_next(crimps, streak.tool, streak.cavity, streak.first, streak.second)
    and is_next(crimps, streak.tool, streak.cavity, streak.second, streak.third)
    and failed_on(failures, streak.tool, streak.cavity, streak.first)
    and failed_on(failures, streak.tool, streak.cavity, streak.second)
    and failed_on(failures, streak.tool, streak.cavity, streak.third)
}

spec fn Streak.starts_at(self, serials: [Text], at: Int) -> Bool {
  serials.get(at) == @first and serials.get(at + 1) == @second and serials.get(at + 2) == @third
}

spec fn failed_on(failures: [Row], tool: Text, cavity: Cavity, serial: Text) -> Bool {
  any row in failures {
    row.tool == tool and row.cavity == cavity and row.serial == serial
  }
}

// Each serial that the tool crimped, in the order of their first rows.
spec fn serials_crimped(rows: [Row], tool: Text) -> [Text] {
  claim every i in 0..result.size, j in 0..i { result[i] != result[j] }

  last = rows.last() else return []
  before = serials_crimped(rows[..rows.size - 1], tool)
  if last.tool == tool and not before.has(last.serial) { before + [last.serial] } else { before }
}

fn serials_by_tool(rows: [Row]) -> Map<Text, List<Text>> {
  claim every tool: Text { (result.get(tool) else []) == serials_crimped(rows, tool) }

  var by_tool = Map<Text, List<Text>>(), seen = Set<(Text, Text)>()
  for at, row in rows {
    invariant every tool: Text {
      (by_tool.get(tool) else []) == serials_crimped(rows[..at], tool)
    }

    invariant every tool: Text, serial: Text {
      seen.has((tool, serial)) == (by_tool.get(tool) else []).has(serial)
    }

    if seen.has((row.tool, row.serial)) { continue }
    seen.add((row.tool, row.serial))
    by_tool.get_or_insert(row.tool, []).push(row.serial)
  }

  by_tool
}

fn failed_cavities(failures: [Row]) -> FailedCavities {
  claim every tool: Text, cavity: Cavity, serial: Text {
    is_listed(result, tool, cavity, serial) == failed_on(failures, tool, cavity, serial)
  }

  var failed = Map<(Text, Text), Set<Cavity>>()
  for row in failures {
    failed.get_or_insert((row.tool, row.serial), Set()).add(row.cavity)
  }

  failed
}

spec fn is_listed(failed: FailedCavities, tool: Text, cavity: Cavity, serial: Text) -> Bool {
  failed.get((tool, serial)) is some(cavities) and cavities.has(cavity)
}

spec fn Streak.is_listed_in(self, failed: FailedCavities) -> Bool {
  is_listed(failed, @tool, @cavity, @first)
    and is_listed(failed, @tool, @cavity, @second)
    and is_listed(failed, @tool, @cavity, @third)
}

fn streaks_of(tool: Text, serials: [Text], failed: FailedCavities) -> List<Streak> {
  claim every streak: Streak {
    result.has(streak)
      == (streak.tool == tool
        and streak.is_listed_in(failed)
        and any at in 0..serials.size - 2 { streak.starts_at(serials, at) })
  }

  var streaks = List<Streak>()
  for at in 0..serials.size - 2 {
    streaks.append(streaks_on(tool, serials[at], serials[at + 1], serials[at + 2], failed))
  }

  streaks
}

fn streaks_on(
  tool: Text,
  first: Text,
  second: Text,
  third: Text,
  failed: FailedCavities,
) -> List<Streak> {
  claim every streak: Streak {
    result.has(streak)
      == (streak == Streak { tool, cavity: streak.cavity, first, second, third }
        and streak.is_listed_in(failed))
  }

  on_first = failed.get((tool, first)) else return []
  on_second = failed.get((tool, second)) else return []
  on_third = failed.get((tool, third)) else return []
  on_first
    .filter(cavity => on_second.has(cavity) and on_third.has(cavity))
    .map(cavity => Streak { tool, cavity, first, second, third })
}
