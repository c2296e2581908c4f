// Words a day's findings for the line lead.
import printf
import unicode
import ./results { Results }
import ./tally { Tally }

pub type Report { file_name: Text, day: Results, tally: Tally }

pub fn Report.new(file_name: Str, take day: Results) -> Report {
  Report { file_name: printf.replace_control_chars(file_name), tally: Tally.new(day.rows), day }
}

pub fn Report.draft(self) -> Text {
  var paragraphs: List<Text> = [
    "Crimp faults in {@file_name}: {@day.rows.size.with_noun("row")} read.\n",
    @summary_table(),
  ]
  if not @day.unreadable.is_empty() { paragraphs.push(@unreadable_list()) }
  paragraphs.join("\n")
}

fn Report.summary_table(self) -> Text {
  if @tally.failures.is_empty() { return "No failures were counted.\n" }

  var rows: List<List<Text>> = [["Tool", "Connector", "Cavity", "Failures"]]
  for group in @tally.groups {
    rows.push([
      group.tool,
      group.cavity.connector,
      group.cavity.position,
      group.failure_count.with_commas(),
    ])
  }

  rows.push(["Total", "", "", @tally.failures.size.with_commas()])
  "Failures, counting only the latest result of a retest:\n\n"
    + unicode.format_table(rows, [:left, :left, :left, :right])
}

fn Report.unreadable_list(self) -> Text {
  var text =
    "{@day.unreadable.size.with_noun("row")} couldn't be read, and may change the findings above:\n"
  for row in @day.unreadable {
    text.add("- Line {row.line}, as {row.reason}: {printf.replace_control_chars(row.text)}\n")
  }

  text
}
