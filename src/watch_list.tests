import ./samples { day_of, timed_day_of }

fn list_for(day: results.Results, failures: Int, tests: Int) -> List<Text> {
  find(day.rows, Threshold { failures, tests }).map(watched => {
    Watched { tool, cavity, worst, failed, tested } = watched
    "{tool} {cavity.connector}-{cavity.position} {worst.failed}/{worst.tested} {worst.first_serial}-{worst.last_serial} {failed}/{tested}"
  })
}

// One cavity's results on S0, S1 and so on, with an F for each failure.
fn day_with(pattern: Str) -> results.Results {
  rows = List.filled_by(
    pattern.size,
    at => "S{at},J1,3,T1,{if pattern[at] == 'F' { "FAIL" } else { "PASS" }}",
  )
  day_of(rows.map(row => row[..]))
}

test "the failures have to be within one stretch" {
  expect list_for(day_with(".F..F."), 2, 3) == []
  expect list_for(day_with(".F..F."), 2, 4) == ["T1 J1-3 2/4 S1-S4 2/6"]
  expect list_for(day_with(".F..F."), 3, 4) == []
}

test "the stretch with the most failures is shown, and the earliest on a tie" {
  expect list_for(day_with("FF...FFF"), 2, 3) == ["T1 J1-3 3/3 S5-S7 5/8"]
  expect list_for(day_with("..FF..FF"), 2, 3) == ["T1 J1-3 2/3 S1-S3 4/8"]
}

test "with fewer than N first tests, the stretch is all of them" {
  expect list_for(day_with("F.F"), 2, 999) == ["T1 J1-3 2/3 S0-S2 2/3"]
  expect list_for(day_with(each("", "F")), 2, 999) == []
}

test "another tool or cavity neither breaks a stretch nor adds to it" {
  other = "X,{each("J1,3,T2", "J1,4,T1", "J2,3,T1")},{each("PASS", "FAIL")}"
  expect list_for(day_of(["A,J1,3,T1,FAIL", other, "B,J1,3,T1,FAIL"]), 2, 2)
    == ["T1 J1-3 2/2 A-B 2/2"]
}

test "each test goes by its own crimp time, and equal times by the file's order" {
  (time, is_listed) = each(("06:10", false), ("06:20", false), ("06:30", true), ("06:00", true))
  day = timed_day_of([
    "X,J1,4,T1,PASS,2027-01-07 05:00",  // Another cavity's earlier crimp doesn't move X.
    "B,J1,3,T1,FAIL,2027-01-07 06:30",
    "A,J1,3,T1,FAIL,2027-01-07 06:10",
    "X,J1,3,T1,PASS,2027-01-07 {time}",
  ])
  expect list_for(day, 2, 2).join("") == if is_listed { "T1 J1-3 2/2 A-B 2/3" } else { "" }
}

test "the most failures in a stretch come first, and ties go as in the failure table" {
  var rows = List<Text>()
  for place in ["J1,1,T9", "J2,1,T10", "J1,10,T10", "J1,9,T10", "J3,1,T9"] {
    rows.extend(["A,{place},FAIL", "B,{place},FAIL"])
  }

  rows.push("C,J3,1,T9,FAIL")
  expect list_for(day_of(rows.map(row => row[..])), 2, 3) == [
    "T9 J3-1 3/3 A-C 3/3",
    "T10 J1-9 2/2 A-B 2/2",
    "T10 J1-10 2/2 A-B 2/2",
    "T10 J2-1 2/2 A-B 2/2",
    "T9 J1-1 2/2 A-B 2/2",
  ]
}
