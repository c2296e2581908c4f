import ./samples { day_of }
import ./tally { Tally }

fn streaks_in(day: results.Results) -> List<Text> {
  find(day.rows, Tally.new(day.rows).failures).map(
    streak => "{streak.tool} {streak.cavity.connector}-{streak.cavity.position} {streak.first} {streak.second} {streak.third}"
  )
}

// The streaks when this row is tested between the second and third failures of one cavity.
fn interrupted_by(row: Str) -> List<Text> {
  streaks_in(day_of(["A,J1,3,T1,FAIL", "B,J1,3,T1,FAIL", row, "C,J1,3,T1,FAIL"]))
}

test "a serial breaks a streak only if the tool crimped it" {
  expect interrupted_by("X,J1,3,T2,PASS") == ["T1 J1-3 A B C"]
  expect interrupted_by("X,J1,3,T1,PASS") == []
  expect interrupted_by("X,J2,7,T1,PASS") == []
  expect interrupted_by("X,J1,3,T1,FAIL") == ["T1 J1-3 A B X", "T1 J1-3 B X C"]
}

test "a retest keeps the serial's place, and its result decides" {
  expect interrupted_by("A,J1,3,T1,FAIL") == ["T1 J1-3 A B C"]
  expect interrupted_by("A,J1,3,T1,PASS") == []
  expect streaks_in(day_of([
    "A,J1,3,T1,FAIL", "B,J1,3,T1,PASS", "C,J1,3,T1,FAIL", "B,J1,3,T1,FAIL",
  ])) == ["T1 J1-3 A B C"]
}

test "a serial that another tool repaired still went through the first" {
  day = day_of([
    "A,J1,3,T1,FAIL", "B,J1,3,T1,FAIL", "C,J1,3,T1,FAIL", "D,J1,3,T1,FAIL", "B,J1,3,T2,PASS",
  ])
  expect streaks_in(day) == []
}

test "it takes three serials, one cavity and one tool" {
  third = each("B,J1,3,T1,FAIL", "C,J1,4,T1,FAIL", "C,J2,3,T1,FAIL", "C,J1,3,T2,FAIL")
  expect streaks_in(day_of(["A,J1,3,T1,FAIL", "B,J1,3,T1,FAIL", third])) == []
}

test "the serials' own order doesn't matter" {
  expect streaks_in(day_of([
    "9,J1,3,T1,FAIL", "1,J1,3,T1,FAIL", "5,J1,3,T1,FAIL", "2,J1,3,T1,PASS",
  ])) == ["T1 J1-3 9 1 5"]
}
