// Finds the cavities that failed on three consecutive serials of one tool, which flag that tool.
import ./crimp_order { CrimpOrder, is_next, sorted_by_crimp_time }
import ./results { Cavity, Row }

pub data Streak { tool: Text, cavity: Cavity, first: Text, second: Text, third: Text }

// By tool and cavity, each serial that it failed on, with that failure's line.
type FailedSerials = Map<(Text, Cavity), Map<Text, Int>>

// `rows` has to include the passes, and the results that a retest replaced, since their serials
// went through the tool too. `failures` has just the ones that count. A cavity's streaks come
// together, in its own order.
pub fn find(rows: [Row], failures: [Row]) -> List<Streak> {
  proved require every row in failures { rows.has(row) }
  claim every streak: Streak { result.has(streak) == is_streak(streak, rows, failures) }

  // One bad harness can't count twice toward a flag, however often it's retested.
  claim every streak in result {
    streak.first != streak.second and streak.second != streak.third and streak.first != streak.third
  }

  order = CrimpOrder.new(rows)
  failed = failed_serials(failures)
  var streaks = List<Streak>(), ranks = Map<(Text, Cavity), ((Int, Int), Int)>()
  for (tool, cavity), lines in failed {
    invariant every streak: Streak {
      streaks.has(streak)
        == (not _rest.has((streak.tool, streak.cavity)) and is_streak(streak, rows, failures))
    }

    invariant every streak in streaks { ranks.has((streak.tool, streak.cavity)) }

    found = streaks_of(tool, cavity, order.links(tool, cavity, lines))
    Streak { first, .. } = found.first() else continue
    ranks[(tool, cavity)] = (order.rank(tool, first), lines[first])
    streaks.append(found)
  }

  streaks.sort_by(streak => ranks[(streak.tool, streak.cavity)])
  streaks
}

// Whether its serials are next to each other in its cavity's order, and the cavity failed on each.
pub spec fn is_streak(streak: Streak, rows: [Row], failures: [Row]) -> Bool {
  crimps = sorted_by_crimp_time(rows)
  is_next(crimps, streak.tool, streak.cavity, streak.first, streak.second)
    and is_next(crimps, streak.tool, streak.cavity, streak.second, streak.third)
    and failed_on(failures, streak.tool, streak.cavity, streak.first)
    and failed_on(failures, streak.tool, streak.cavity, streak.second)
    and failed_on(failures, streak.tool, streak.cavity, streak.third)
}

spec fn failed_on(failures: [Row], tool: Text, cavity: Cavity, serial: Text) -> Bool {
  any row in failures {
    row.tool == tool and row.cavity == cavity and row.serial == serial
  }
}

fn failed_serials(failures: [Row]) -> FailedSerials {
  claim every tool: Text, cavity: Cavity, serial: Text {
    (result.get((tool, cavity)) is some(lines) and lines.has(serial))
      == failed_on(failures, tool, cavity, serial)
  }

  claim every _, lines in result { lines.size > 0 }

  var failed = Map<(Text, Cavity), Map<Text, Int>>()
  for row in failures {
    failed.get_or_insert((row.tool, row.cavity), Map())[row.serial] = row.line
  }

  failed
}

fn streaks_of(tool: Text, cavity: Cavity, links: Map<Text, Text>) -> List<Streak> {
  claim every streak: Streak {
    result.has(streak)
      == (streak.tool == tool
        and streak.cavity == cavity
        and links.get(streak.first) == streak.second
        and links.get(streak.second) == streak.third)
  }

  var streaks = List<Streak>()
  for first, second in links {
    invariant every streak: Streak {
      streaks.has(streak)
        == (not _rest.has(streak.first)
          and streak.tool == tool
          and streak.cavity == cavity
          and links.get(streak.first) == streak.second
          and links.get(streak.second) == streak.third)
    }

    third = links.get(second) else continue
    streaks.push(Streak { tool, cavity, first, second, third })
  }

  streaks
}
