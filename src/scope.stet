// Decides which rows a report is about. `tool` is the one that `--tool` names, or none for all.
import ./results { Row }

// Find retests and first tests before you leave rows out, since a cavity's rows can name different
// tools.
pub fn includes(tool: Text?, row: Row) -> Bool { tool is none or tool == row.tool }

pub spec fn rows_of(rows: [Row], tool: Text?) -> [Row] {
  if tool is some(name) { rows.filter(row => row.tool == name) } else { rows }
}
