// Finds the cavities that failed on three consecutive serials of one tool, which flag that tool.
import ./crimp_order { CrimpOrder, is_next, sorted_by_crimp_time }
import ./flag_order
import ./results { Cavity, Row }

pub data Streak { tool: Text, cavity: Cavity, first: Text, second: Text, third: Text }

// `rows` has to include the passes, and the results that a retest replaced, since their serials
// went through the tool too. `failures` has just the counted ones.
pub fn find(rows: [Row], failures: [Row]) -> List<Streak> {
  proved require every row in failures { rows.has(row) }
  claim every streak: Streak { result.has(streak) == is_streak(streak, rows, failures) }

  // One bad harness can't count twice toward a flag, however often it's retested.
  claim every streak in result {
    streak.first != streak.second and streak.second != streak.third and streak.first != streak.third
  }

  order = CrimpOrder.new(rows)
  failed = failed_serials(failures)
  var streaks = List<Streak>()
  for (tool, cavity), serials in failed {
    invariant every streak: Streak {
      streaks.has(streak)
        == (not _rest.has((streak.tool, streak.cavity)) and is_streak(streak, rows, failures))
    }

    streaks.append(streaks_of(tool, cavity, order.links(tool, cavity, serials)))
  }

  flag_order.sort(edit streaks, order, failures)
  streaks
}

// Whether its serials are next to each other in its cavity's order, and the cavity failed on each.
pub spec fn is_streak(streak: Streak, rows: [Row], failures: [Row]) -> Bool {
  crimps = sorted_by_crimp_time(rows)
  is_next(crimps, streak.tool, streak.cavity, streak.first, streak.second)
    and is_next(crimps, streak.tool, streak.cavity, streak.second, streak.third)
    and failed_on(failures, streak.tool, streak.cavity, streak.first)
    and failed_on(failures, streak.tool, streak.cavity, streak.second)
    and failed_on(failures, streak.tool, streak.cavity, streak.third)
}

pub spec fn failed_on(failures: [Row], tool: Text, cavity: Cavity, serial: Text) -> Bool {
  any row in failures {
    row.tool == tool and row.cavity == cavity and row.serial == serial
  }
}

// By tool and cavity, the serials that it failed on.
fn failed_serials(failures: [Row]) -> Map<(Text, Cavity), Set<Text>> {
  claim every tool: Text, cavity: Cavity, serial: Text {
    (result.get((tool, cavity)) is some(serials) and serials.has(serial))
      == failed_on(failures, tool, cavity, serial)
  }

  claim every _, serials in result { serials.size > 0 }

  var failed = Map<(Text, Cavity), Set<Text>>()
  for row in failures {
    failed.get_or_insert((row.tool, row.cavity), Set()).add(row.serial)
  }

  failed
}

// Two links in a row make a streak.
fn streaks_of(tool: Text, cavity: Cavity, links: Map<Text, Text>) -> List<Streak> {
  claim every streak: Streak {
    result.has(streak)
      == (streak.tool == tool
        and streak.cavity == cavity
        and links.get(streak.first) == streak.second
        and links.get(streak.second) == streak.third)
  }

  var streaks = List<Streak>()
  for first, second in links {
    invariant every streak: Streak {
      streaks.has(streak)
        == (not _rest.has(streak.first)
          and streak.tool == tool
          and streak.cavity == cavity
          and links.get(streak.first) == streak.second
          and links.get(streak.second) == streak.third)
    }

    third = links.get(second) else continue
    streaks.push(Streak { tool, cavity, first, second, third })
  }

  streaks
}
