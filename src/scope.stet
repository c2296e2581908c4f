// Narrows findings to the tool that `--tool` names. Where `tool` is none, they're for every tool.
import ./results { Row }

pub spec fn rows_of(rows: [Row], tool: Text?) -> [Row] {
  if tool is some(name) { rows.filter(row => row.tool == name) } else { rows }
}

// Find retests and first tests before this, since a cavity's rows can name different tools.
pub fn narrow(take rows: List<Row>, tool: Text?) -> List<Row> {
  claim result == rows_of(old rows, tool)

  if tool is some(name) { rows.retain(row => row.tool == name) }
  rows
}
