import ./samples { day_of }
import ./tally { Tally }

fn watch_of(rows: [Text], failures: Int = 2, tests: Int = 2) -> Watch {
  day = day_of(rows.map(row => row[..]))
  Watch.new(day.rows, Tally.new(day.rows).failures, Threshold { failures, tests })
}

test "a cavity is listed though each failure was repaired" {
  watch = watch_of(["A,J1,3,T1,FAIL", "A,J1,3,T1,PASS", "B,J1,3,T1,FAIL", "B,J1,3,HAND,PASS"], 2, 5)
  expect watch.list() == """
    1 cavity to watch, for at least 2 failures in 5 first tests:
    - T1: J1 cavity 3 failed 2 of 2, from A to B, and 2 of 2 in all

    """
}

test "one harness that keeps failing doesn't put its cavity on the list" {
  expect watch_of(["A,J1,3,T1,FAIL", "A,J1,3,T1,FAIL", "B,J1,3,T1,PASS", "B,J1,3,T1,FAIL"]).list()
    == "No cavity to watch.\n"
}

test "large counts have commas" {
  watch = watch_of(List.filled_by(1200, at => "S{at},J1,3,T1,FAIL"), 999, 999)
  expect watch.list().ends_with("failed 999 of 999, from S0 to S998, and 1,200 of 1,200 in all\n")
}
