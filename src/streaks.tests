import ./samples { day_of, timed_day_of }
import ./tally { Tally }

fn streaks_in(day: results.Results) -> List<Text> {
  find(day.rows, Tally.new(day.rows).failures).map(
    streak => "{streak.tool} {streak.cavity.connector}-{streak.cavity.position} {streak.first} {streak.second} {streak.third}"
  )
}

// The streaks when this row is tested between the second and third failures of one cavity.
fn interrupted_by(row: Str) -> List<Text> {
  streaks_in(day_of(["A,J1,3,T1,FAIL", "B,J1,3,T1,FAIL", row, "C,J1,3,T1,FAIL"]))
}

test "a serial breaks a streak only if the tool crimped it" {
  expect interrupted_by("X,J1,3,T2,PASS") == ["T1 J1-3 A B C"]
  expect interrupted_by("X,J1,3,T1,PASS") == []
  expect interrupted_by("X,J2,7,T1,PASS") == []
  expect interrupted_by("X,J1,3,T1,FAIL") == ["T1 J1-3 A B X", "T1 J1-3 B X C"]
}

test "a retest keeps the serial's place, and its result decides" {
  expect interrupted_by("A,J1,3,T1,FAIL") == ["T1 J1-3 A B C"]
  expect interrupted_by("A,J1,3,T1,PASS") == []
  expect streaks_in(day_of([
    "A,J1,3,T1,FAIL", "B,J1,3,T1,PASS", "C,J1,3,T1,FAIL", "B,J1,3,T1,FAIL",
  ])) == ["T1 J1-3 A B C"]
}

test "a serial that another tool repaired still went through the first" {
  day = day_of([
    "A,J1,3,T1,FAIL", "B,J1,3,T1,FAIL", "C,J1,3,T1,FAIL", "D,J1,3,T1,FAIL", "B,J1,3,T2,PASS",
  ])
  expect streaks_in(day) == []
}

test "it takes three serials, one cavity and one tool" {
  third = each("B,J1,3,T1,FAIL", "C,J1,4,T1,FAIL", "C,J2,3,T1,FAIL", "C,J1,3,T2,FAIL")
  expect streaks_in(day_of(["A,J1,3,T1,FAIL", "B,J1,3,T1,FAIL", third])) == []
}

test "the serials' own order doesn't matter" {
  expect streaks_in(day_of([
    "9,J1,3,T1,FAIL", "1,J1,3,T1,FAIL", "5,J1,3,T1,FAIL", "2,J1,3,T1,PASS",
  ])) == ["T1 J1-3 9 1 5"]
}

test "crimp times overrule the order of testing" {
  (time, expected) = each(
    ("06:00", "T1 J1-3 C B A"),
    ("06:10", "T1 J1-3 C B A"),  // This ties with C, which is later in the file.
    ("06:15", ""),
    ("06:30", "T1 J1-3 C B A"),  // This ties with A, which is earlier.
  )

  day = timed_day_of([
    "A,J1,3,T1,FAIL,2027-01-07 06:30",
    "B,J1,3,T1,FAIL,2027-01-07 06:20",
    "X,J1,3,T1,PASS,2027-01-07 {time}",
    "C,J1,3,T1,FAIL,2027-01-07 06:10",
  ])
  expect streaks_in(day).join(", ") == expected
}

test "a crimp time with no minutes is listed, and doesn't move its serial to the top of the hour" {
  day = timed_day_of([
    "A,J1,3,T1,FAIL,2027-01-07 06:05",
    "B,J1,3,T1,FAIL,2027-01-07 06:10",
    "C,J1,3,T1,FAIL,2027-01-07 06:20",
    "X,J1,3,T1,PASS,2027-01-07 {each("06", "06-15")}",
  ])
  expect day.unreadable.map(row => row.line) == [5]
}
