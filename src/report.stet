// Words a day's findings for the line lead.
import printf
import unicode
import ./results { Cavity, Results }
import ./streaks { Streak, crimp_order, is_streak }
import ./tally { Tally, standing_failures }

pub const failures_sheet_name = "failing-rows.csv"
pub const unreadable_sheet_name = "unreadable-rows.csv"

// The sheet has every unreadable row in full, so the draft only needs enough to show what's wrong.
const max_quoted_rows = 20
const max_quoted_bytes = 120

pub type Report { file_name: Text, day: Results, tally: Tally, streaks: List<Streak> }
  claim @tally.failures == standing_failures(@day.rows)
  claim every streak: Streak {
    @streaks.has(streak) == is_streak(streak, crimp_order(@day.rows, streak.tool), @tally.failures)
  }

pub fn Report.new(file_name: Str, take day: Results) -> Report {
  claim result.day == old day

  tally = Tally.new(day.rows)
  Report {
    file_name: printf.replace_control_chars(file_name),
    streaks: streaks.find(day.rows, tally.failures),
    tally,
    day,
  }
}

fn Report.flagged_tools(self) -> Set<Text> {
  claim every tool: Text {
    result.has(tool) == any streak: Streak {
      streak.tool == tool
        and is_streak(streak, crimp_order(@day.rows, tool), standing_failures(@day.rows))
    }
  }

  Set.of(@streaks.map(streak => streak.tool))
}

pub fn Report.has_unreadable_rows(self) -> Bool { not @day.unreadable.is_empty() }

// A header, and then each failing row that counts, after its line number.
pub fn Report.failures_sheet(self) -> List<List<Text>> {
  claim result.size == standing_failures(@day.rows).size + 1
  claim every at, row in standing_failures(@day.rows) { result[at + 1][1..] == row.cells }

  var sheet: List<List<Text>> = [["line"] + @day.column_names]
  for row in @tally.failures { sheet.push(["{row.line}"] + row.cells) }
  sheet
}

pub fn Report.unreadable_sheet(self) -> List<List<Text>> {
  claim result.size == @day.unreadable.size + 1
  claim every at, row in @day.unreadable { result[at + 1][2] == row.text }

  var sheet: List<List<Text>> = [["line", "reason", "text"]]
  for row in @day.unreadable { sheet.push(["{row.line}", row.reason, row.text]) }
  sheet
}

pub fn Report.subject(self) -> Text {
  var subject = "Crimp faults in {@file_name}: "
  if @day.rows.is_empty() {
    subject.add("no results were read")
  } else {
    subject.add(
      "{@flagged_tools().size.with_noun("tool")} flagged, {@tally.failures.size.with_noun("failure")}"
    )
  }

  if @has_unreadable_rows() {
    subject.add(", {@day.unreadable.size.with_noun("unreadable row")}")
  }

  subject
}

pub fn Report.draft(self) -> Text {
  var paragraphs: List<Text> = [
    "Crimp faults in {@file_name}: {@day.rows.size.with_noun("row")} read.\n",
    @flags(),
    @summary_table(),
    order_note(@day.has_crimp_times),
  ]
  if @has_unreadable_rows() { paragraphs.push(@unreadable_list()) }
  paragraphs.join("\n")
}

// Names each flagged tool, with the first streak of each cavity that flags it.
fn Report.flags(self) -> Text {
  tools = @flagged_tools()
  if tools.is_empty() { return "No tool is flagged.\n" }

  var text = "{tools.size.with_noun("tool is", "tools are")} flagged, for a cavity that failed on three consecutive serials:\n"
  var shown = Set<(Text, Cavity)>()
  for Streak { tool, cavity, first, second, third } in @streaks {
    if shown.has((tool, cavity)) { continue }
    shown.add((tool, cavity))
    text.add(
      "- {tool}: {cavity.connector} cavity {cavity.position} failed on {first}, {second} and {third}\n"
    )
  }

  text
}

fn Report.summary_table(self) -> Text {
  if @tally.failures.is_empty() { return "No failures were counted.\n" }

  var rows: List<List<Text>> = [["Tool", "Connector", "Cavity", "Failures"]]
  for group in @tally.groups {
    rows.push([
      group.tool,
      group.cavity.connector,
      group.cavity.position,
      group.failure_count.with_commas(),
    ])
  }

  rows.push(["Total", "", "", @tally.failures.size.with_commas()])
  "Only the latest result of a retest counts. The failing rows are in {failures_sheet_name}.\n\n"
    + unicode.format_table(rows, [:left, :left, :left, :right])
}

table order_note(has_crimp_times: Bool) -> Str {
  true  => "The order of crimping comes from the file's crimp times.\n"
  false => "The order of crimping was taken to be the order in which the serials were first tested.\n"
}

fn Report.unreadable_list(self) -> Text {
  count = @day.unreadable.size
  var text = "{count.with_noun("row")} couldn't be read, and may change the findings above. See {unreadable_sheet_name}.\n"
  for row in @day.unreadable.first_items(max_quoted_rows) {
    quoted = printf.replace_control_chars(row.text.first_bytes(max_quoted_bytes).replace("\t", " "))
    ellipsis = if row.text.size > max_quoted_bytes { "..." } else { "" }
    text.add("- Line {row.line}, as {row.reason}: {quoted}{ellipsis}\n")
  }

  if count > max_quoted_rows {
    text.add("- And {(count - max_quoted_rows).with_commas()} more.\n")
  }

  text
}
