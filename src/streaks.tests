import ./samples { day_of, timed_day_of }
import ./tally { find_counted_failures }

fn streaks_in(day: results.Results) -> List<Text> {
  find(day.rows, find_counted_failures(day.rows)).map(
    streak => "{streak.tool} {streak.cavity.connector}-{streak.cavity.position} {streak.first} {streak.second} {streak.third}"
  )
}

// The streaks when this row is tested between the second and third failures of one cavity.
fn interrupted_by(row: Str) -> List<Text> {
  streaks_in(day_of(["A,J1,3,T1,FAIL", "B,J1,3,T1,FAIL", row, "C,J1,3,T1,FAIL"]))
}

test "a serial breaks a streak only if the tool crimped it" {
  expect interrupted_by("X,J1,3,T2,PASS") == ["T1 J1-3 A B C"]
  expect interrupted_by("X,J1,3,T1,PASS") == []
  expect interrupted_by("X,J2,7,T1,PASS") == []
  expect interrupted_by("X,J1,3,T1,FAIL") == ["T1 J1-3 A B X", "T1 J1-3 B X C"]
}

test "a retest keeps the serial's place, and its result decides" {
  expect interrupted_by("A,J1,3,T1,FAIL") == ["T1 J1-3 A B C"]
  expect interrupted_by("A,J1,3,T1,PASS") == []
  expect streaks_in(day_of([
    "A,J1,3,T1,FAIL", "B,J1,3,T1,PASS", "C,J1,3,T1,FAIL", "B,J1,3,T1,FAIL",
  ])) == ["T1 J1-3 A B C"]
}

test "a serial that another tool repaired still went through the first" {
  day = day_of([
    "A,J1,3,T1,FAIL", "B,J1,3,T1,FAIL", "C,J1,3,T1,FAIL", "D,J1,3,T1,FAIL", "B,J1,3,T2,PASS",
  ])
  expect streaks_in(day) == []
}

test "it takes three serials, one cavity and one tool" {
  third = each("B,J1,3,T1,FAIL", "C,J1,4,T1,FAIL", "C,J2,3,T1,FAIL", "C,J1,3,T2,FAIL")
  expect streaks_in(day_of(["A,J1,3,T1,FAIL", "B,J1,3,T1,FAIL", third])) == []
}

test "the serials' own order doesn't matter" {
  expect streaks_in(day_of([
    "9,J1,3,T1,FAIL", "1,J1,3,T1,FAIL", "5,J1,3,T1,FAIL", "2,J1,3,T1,PASS",
  ])) == ["T1 J1-3 9 1 5"]
}

test "crimp times overrule the order of testing" {
  (time, expected) = each(
    ("06:00", "T1 J1-3 C B A"),
    ("06:10", "T1 J1-3 C B A"),  // This ties with C, which is later in the file.
    ("06:15", ""),
    ("06:30", "T1 J1-3 C B A"),  // This ties with A, which is earlier.
  )

  day = timed_day_of([
    "A,J1,3,T1,FAIL,2027-01-07 06:30",
    "B,J1,3,T1,FAIL,2027-01-07 06:20",
    "X,J1,3,T1,PASS,2027-01-07 {time}",
    "C,J1,3,T1,FAIL,2027-01-07 06:10",
  ])
  expect streaks_in(day).join(", ") == expected
}

test "a crimp time with no minutes is listed, and doesn't move its serial to the top of the hour" {
  day = timed_day_of([
    "A,J1,3,T1,FAIL,2027-01-07 06:05",
    "B,J1,3,T1,FAIL,2027-01-07 06:10",
    "C,J1,3,T1,FAIL,2027-01-07 06:20",
    "X,J1,3,T1,PASS,2027-01-07 {each("06", "06-15")}",
  ])
  expect day.unreadable.map(row => row.line) == [5]
}

test "a serial without the cavity goes by the tool's earliest crimp on it" {
  (time, expected) = each(("05:30", "T1 J1-3 A B C"), ("06:15", ""), ("06:30", "T1 J1-3 A B C"))
  day = timed_day_of([
    "A,J1,4,T1,PASS,2027-01-07 05:00",
    "C,J1,4,T1,PASS,2027-01-07 05:40",
    "A,J1,3,T1,FAIL,2027-01-07 06:00",
    "B,J1,3,T1,FAIL,2027-01-07 06:10",
    "C,J1,3,T1,FAIL,2027-01-07 06:20",
    "X,J1,3,T2,PASS,2027-01-07 06:05",
    "X,J2,1,T1,PASS,2027-01-07 07:00",
    "X,J2,2,T1,PASS,2027-01-07 {time}",
  ])
  expect streaks_in(day).join(", ") == expected
}

test "a serial goes by its cavity's earliest crimp, wherever that is in the file" {
  day = timed_day_of([
    "A,J1,3,T1,FAIL,2027-01-07 06:00",
    "B,J1,3,T1,FAIL,2027-01-07 {each("06:10", "09:00")}",
    "C,J1,3,T1,FAIL,2027-01-07 06:20",
    "B,J1,3,T1,FAIL,2027-01-07 06:15",
    "B,J1,3,T1,FAIL,2027-01-07 09:30",
  ])
  expect streaks_in(day) == ["T1 J1-3 A B C"]
}

test "between equal times, the serial that the tool started on first comes first" {
  day = timed_day_of([
    "A,J1,3,T1,FAIL,2027-01-07 06:00",
    "X,J1,3,T1,PASS,2027-01-07 06:00",
    "B,J1,3,T1,FAIL,2027-01-07 06:00",
    "C,J1,3,T1,FAIL,2027-01-07 06:00",
    "X,J1,4,T1,PASS,2027-01-07 05:00",
    "C,J1,4,T1,PASS,2027-01-07 05:01",
  ])
  expect streaks_in(day) == ["T1 J1-3 C A B"]
}

test "without times, every cavity goes by the serials' first rows" {
  day = day_of([
    "X,J1,4,T1,PASS", "A,J1,3,T1,FAIL", "X,J1,3,T1,PASS", "B,J1,3,T1,FAIL", "C,J1,3,T1,FAIL",
  ])
  expect streaks_in(day) == ["T1 J1-3 A B C"]
}

test "a cavity's earliest streak comes first, whatever order the other cavities had" {
  day = timed_day_of([
    "B,J1,4,T1,PASS,2027-01-07 05:00",
    "D,J1,3,T1,FAIL,2027-01-07 06:30",
    "C,J1,3,T1,FAIL,2027-01-07 06:20",
    "B,J1,3,T1,FAIL,2027-01-07 06:10",
    "A,J1,3,T1,FAIL,2027-01-07 06:00",
  ])
  expect streaks_in(day) == ["T1 J1-3 A B C", "T1 J1-3 B C D"]
}

test "cavities go by tool, then by their first serial, and then by the file's order" {
  var rows: List<Text> = ["A,J1,1,T2,PASS", "A,J1,2,T1,FAIL"]
  for serial in ["B", "C", "D"] {
    for cavity in ["4,T1", "3,T1", "2,T1", "1,T2"] { rows.push("{serial},J1,{cavity},FAIL") }
  }

  rows.push("A,J1,2,T1,FAIL")
  expect streaks_in(day_of(rows.map(row => row[..])))
    == ["T2 J1-1 B C D", "T1 J1-2 A B C", "T1 J1-2 B C D", "T1 J1-4 B C D", "T1 J1-3 B C D"]
}
