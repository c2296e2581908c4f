// The order of the mail's flag lines. It has no say in which tools are flagged.
import ./crimp_order { CrimpOrder }
import ./results { Cavity, Row }
import ./streaks { Streak, failed_on }

// A cavity goes by the failure that starts its first streak. The fields are compared in turn.
data Rank {
  tool_start: Int,    // The tool that started first comes first,
  serial_start: Int,  // then the serial that it started on first,
  line: Int,          // and then the failure that's first in the file.
}

Rank is Ordered

// Each cavity's streaks have to be in its own order. They stay so, and come together.
pub fn sort(edit streaks: List<Streak>, order: CrimpOrder, failures: [Row]) {
  proved require every row in failures { order.crimps.has(row) }
  proved require every streak in streaks {
    failed_on(failures, streak.tool, streak.cavity, streak.first)
  }

  claim is_permutation(streaks, old streaks)

  ranks = rank_cavities(streaks, order, failures)
  streaks.sort_by(streak => ranks[(streak.tool, streak.cavity)])
}

fn rank_cavities(
  streaks: [Streak],
  order: CrimpOrder,
  failures: [Row],
) -> Map<(Text, Cavity), Rank> {
  proved require every row in failures { order.crimps.has(row) }
  proved require every streak in streaks {
    failed_on(failures, streak.tool, streak.cavity, streak.first)
  }

  claim every streak in streaks { result.has((streak.tool, streak.cavity)) }

  var first_serials = Map<(Text, Cavity), Text>()
  for at, streak in streaks {
    invariant every each in streaks[..at] { first_serials.has((each.tool, each.cavity)) }
    invariant every tool: Text, cavity: Cavity {
      if first_serials.get((tool, cavity)) is some(serial) {
        failed_on(failures, tool, cavity, serial)
      }
    }

    _ = first_serials.get_or_insert((streak.tool, streak.cavity), streak.first)
  }

  var ranks = Map<(Text, Cavity), Rank>()
  for at, row in failures {
    invariant every each in failures[..at] {
      first_serials.get((each.tool, each.cavity)) != each.serial
        or ranks.has((each.tool, each.cavity))
    }

    if first_serials.get((row.tool, row.cavity)) != row.serial { continue }
    ranks[(row.tool, row.cavity)] = Rank {
      tool_start: order.tool_start(row),
      serial_start: order.serial_start(row),
      line: row.line,
    }
  }

  ranks
}
