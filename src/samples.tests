// Builds results for the other tests.
import ./results

// Reads rows that are written as "S1,J1,3,T1,FAIL". The first is on line 2.
pub fn day_of(rows: [Str]) -> results.Results {
  results.read("serial,connector,cavity,tool,result\n{rows.join("\n")}")
}

// The same, with a crimp time at the end of each row.
pub fn timed_day_of(rows: [Str]) -> results.Results {
  results.read("serial,connector,cavity,tool,result,crimped_at\n{rows.join("\n")}\n")
}
