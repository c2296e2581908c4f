// Words a day's findings for the line lead.
import printf
import unicode
import ./results { Cavity, Results, Row }
import ./scope { rows_of }
import ./streaks { Streak, is_streak }
import ./substrings
import ./tally { Tally, counted_failures, find_counted_failures, replaced_failures }
import ./watch { Watch }
import ./watch_list { Threshold }

pub const failures_sheet_name = "failing-rows.csv"
pub const unreadable_sheet_name = "unreadable-rows.csv"

// The sheet has every unreadable row in full, so the draft only needs enough to show what's wrong.
const max_quoted_rows = 20
const max_quoted_bytes = 120

const table_alignments: List<unicode.Align> = [:left, :left, :left, :right]

pub type Report {
  file_name: Text,
  pub readonly day: Results,  // It has every tool's rows, even with `--tool`.
  pub readonly tool: Text?,   // It's none without `--tool`.
  tally: Tally,
  streaks: List<Streak>,
  pub readonly watch: Watch?,  // It's none without `--watch`, or if no row could be read.
}
  claim @tally.is_true_of(@day.rows, @tool)
  claim every streak: Streak {
    @streaks.has(streak) == is_streak(streak, @day.rows, @tally.failures)
  }
  claim if @watch is some(watched) { watched.is_true_of(@day.rows, @tool) }
  // With `--tool`, no other tool is flagged, watched or counted in a table.
  claim if @tool is some(name) {
    every streak in @streaks { streak.tool == name }
      and every group in @tally.groups { group.tool == name }
      and every row in @tally.failures { row.tool == name }
      and if @watch is some(watched) { watched.is_only_about(name) }
  }

pub fn Report.new(
  file_name: Str,
  take day: Results,
  threshold: Threshold? = none,
  tool: Text? = none,
) -> Report {
  claim result.day == old day and result.tool == tool
  claim result.watch?.threshold == if result.day.rows.is_empty() { none } else { threshold }

  counted = find_counted_failures(day.rows)
  watched: Watch? = if threshold is some(given) and not day.rows.is_empty() {
    Watch.new(day.rows, counted, given, tool)
  } else {
    none
  }

  tally = Tally.new(day.rows, counted, tool)
  Report {
    file_name: printf.replace_control_chars(file_name),
    streaks: streaks.find(day.rows, tally.failures),
    watch: watched,
    tally,
    day,
    tool,
  }
}

// The failures that no later row retests, by any tool, and that the report is about.
pub spec fn Report.counted_failures(self) -> [Row] { rows_of(counted_failures(@day.rows), @tool) }

pub spec fn Report.replaced_failures(self) -> [Row] { rows_of(replaced_failures(@day.rows), @tool) }

// `--watch` never changes a flag, the failure table or the other sheets.
pub proof fn watching_changes_nothing_else(
  file_name: Str,
  day: Results,
  threshold: Threshold,
  tool: Text?,
) {
  claim Report.new(file_name, day, threshold, tool).flags()
    == Report.new(file_name, day, none, tool).flags()
  claim Report.new(file_name, day, threshold, tool).failure_table()
    == Report.new(file_name, day, none, tool).failure_table()
  claim Report.new(file_name, day, threshold, tool).failures_sheet()
    == Report.new(file_name, day, none, tool).failures_sheet()
  claim Report.new(file_name, day, threshold, tool).unreadable_sheet()
    == Report.new(file_name, day, none, tool).unreadable_sheet()
}

fn Report.flagged_tools(self) -> Set<Text> {
  claim every tool: Text {
    result.has(tool) == any streak: Streak {
      streak.tool == tool
        and (@tool is none or @tool == tool)
        and is_streak(streak, @day.rows, counted_failures(@day.rows))
    }
  }

  Set.of(@streaks.map(streak => streak.tool))
}

pub fn Report.has_unreadable_rows(self) -> Bool { not @day.unreadable.is_empty() }

// A header, and then each failing row that counts, after its line number.
pub fn Report.failures_sheet(self) -> List<List<Text>> {
  claim result.size == @counted_failures().size + 1
  claim result[0][1..] == @day.column_names
  claim every at, row in @counted_failures() {
    result[at + 1][0] == "{row.line}" and result[at + 1][1..] == row.cells
  }

  var sheet: List<List<Text>> = [["line"] + @day.column_names]
  for row in @tally.failures { sheet.push(["{row.line}"] + row.cells) }
  sheet
}

pub fn Report.unreadable_sheet(self) -> List<List<Text>> {
  claim result.size == @day.unreadable.size + 1
  claim every at, row in @day.unreadable { result[at + 1] == ["{row.line}", row.reason, row.text] }

  var sheet: List<List<Text>> = [["line", "reason", "text"]]
  for row in @day.unreadable { sheet.push(["{row.line}", row.reason, row.text]) }
  sheet
}

// The subject and the draft both start with this.
fn Report.title(self) -> Text {
  claim if @tool is some(name) { result.ends_with(" for {name}") }

  title = "Crimp faults in {@file_name}"
  if @tool is some(name) { "{title} for {name}" } else { title }
}

pub fn Report.subject(self) -> Text {
  claim result.starts_with("{@title()}: ")
  claim if @day.rows.size > 0 {
    result.contains(
      ": {@flagged_tools().size.with_noun("tool")} flagged, {@counted_failures().size.with_noun("failure")}"
    )
  }

  claim if @watch is some(watched) {
    result.contains(", {watched.cavities.size.with_noun("cavity", "cavities")} to watch")
  }

  var subject = "{@title()}: "
  if @day.rows.is_empty() {
    subject.add("no results were read")
  } else {
    subject.add(
      "{@flagged_tools().size.with_noun("tool")} flagged, {@tally.failures.size.with_noun("failure")}"
    )
  }

  if @watch is some(watched) { subject.add(", {watched.headline()}") }
  if @has_unreadable_rows() {
    subject.add(", {@day.unreadable.size.with_noun("unreadable row")}")
  }

  subject
}

pub fn Report.draft(self) -> Text {
  claim result.starts_with(@first_line())
  claim result.contains(@flags()) and result.contains(@failure_table())
  claim if @replaced_failures().size > 0 {
    result.contains(replaced_line(@replaced_failures().size))
  }

  claim if @day.unreadable.size > 0 { result.contains(@unreadable_list()) }
  claim if @day.unfinished_line is some(line) { result.contains(cut_warning(line)) }
  claim if @watch is some(watched) {
    result.contains(watched.list()) and result.contains(watched.tool_table())
  }

  var paragraphs: List<Text> = [@first_line(), @flags()]
  if @watch is some(watched) { paragraphs.push(watched.list()) }
  paragraphs.push(@failure_table())
  if replaced_paragraph(@tally.replaced_count) is some(paragraph) { paragraphs.push(paragraph) }
  if @watch is some(watched) { paragraphs.push(watched.tool_table()) }
  paragraphs.push(order_paragraph(@day.has_crimp_times))
  if @has_unreadable_rows() { paragraphs.push(@unreadable_list()) }
  if @day.unfinished_line is some(line) { paragraphs.push(cut_warning(line)) }

  prove every at in 0..paragraphs.size { paragraphs.join("\n").contains(paragraphs[at]) } by {
    substrings.join_contains(paragraphs.map(paragraph => paragraph.bytes), "\n", at)
  }

  paragraphs.join("\n")
}

fn Report.first_line(self) -> Text {
  claim result == "{@title()}: {rows_of(@day.rows, @tool).size.with_noun("row")} read.\n"

  "{@title()}: {@tally.row_count.with_noun("row")} read.\n"
}

// Names each flagged tool, with the first streak of each cavity that flags it.
fn Report.flags(self) -> Text {
  claim result
    == if @first_streaks().is_empty() {
      "No tool is flagged.\n"
    } else {
      "{@flagged_tools().size.with_noun("tool is", "tools are")} flagged, for a cavity that failed on three consecutive serials:\n"
        + @first_streaks().flat_map(streak => flag_line(streak))
    }

  tools = @flagged_tools()
  if tools.is_empty() { return "No tool is flagged.\n" }

  var text = "{tools.size.with_noun("tool is", "tools are")} flagged, for a cavity that failed on three consecutive serials:\n"
  spec heading = text
  shown = @first_streaks()
  for at, Streak { tool, cavity, first, second, third } in shown {
    invariant text == heading + shown[..at].flat_map(streak => flag_line(streak))

    text.add(
      "- {tool}: {cavity.connector} cavity {cavity.position} failed on {first}, {second} and {third}\n"
    )
  }

  text
}

spec fn flag_line(streak: Streak) -> [u8] {
  "- {streak.tool}: {streak.cavity.connector} cavity {streak.cavity.position} failed on {streak.first}, {streak.second} and {streak.third}\n"
}

fn Report.first_streaks(self) -> List<Streak> {
  // No tool is blamed without a streak, and no cavity that has one is left out.
  claim every streak in result { @streaks.has(streak) }
  claim every streak in @streaks {
    any first in result { first.tool == streak.tool and first.cavity == streak.cavity }
  }

  var shown = List<Streak>(), seen = Set<(Text, Cavity)>()
  for streak in @streaks {
    if seen.has((streak.tool, streak.cavity)) { continue }
    seen.add((streak.tool, streak.cavity))
    shown.push(streak)
  }

  shown
}

fn Report.failure_table(self) -> Text {
  claim if @counted_failures().size > 0 {
    result.ends_with(unicode.format_table(@table_rows(), table_alignments))
  } else {
    result == "No failures were counted.\n"
  }

  if @tally.failures.is_empty() { return "No failures were counted.\n" }

  "Only the latest result of a retest counts. The failing rows are in {failures_sheet_name}.\n\n"
    + unicode.format_table(@table_rows(), table_alignments)
}

// A header, a row for each group, and the total.
fn Report.table_rows(self) -> List<List<Text>> {
  claim result.size == @tally.groups.size + 2
  claim every at, group in @tally.groups {
    result[at + 1] == [
      group.tool,
      group.cavity.connector,
      group.cavity.position,
      decimal_with_commas(group.failure_count),
    ]
  }

  claim result[result.size - 1][3]
    == decimal_with_commas(@tally.groups.sum(group => group.failure_count))

  var rows: List<List<Text>> = [["Tool", "Connector", "Cavity", "Failures"]]
  for group in @tally.groups {
    rows.push([
      group.tool,
      group.cavity.connector,
      group.cavity.position,
      group.failure_count.with_commas(),
    ])
  }

  rows.push(["Total", "", "", @tally.failures.size.with_commas()])
  rows
}

// Rows can look like retests and not be, as when a spreadsheet has rounded their serials.
fn replaced_paragraph(count: Int) -> Text? {
  claim (result is none) == (count == 0)
  claim if result is some(text) { text == replaced_line(count) }

  if count == 0 { return none }

  "{count.with_noun("failing row isn't", "failing rows aren't")} counted, as a later row has the same serial and cavity.\n"
}

spec fn replaced_line(count: Int) -> [u8] {
  decimal_with_commas(count)
    + (if count == 1 { " failing row isn't" } else { " failing rows aren't" })
    + " counted, as a later row has the same serial and cavity.\n"
}

table order_paragraph(has_crimp_times: Bool) -> Str {
  true  => "The order of crimping comes from the file's crimp times.\n"
  false => "The order of crimping was taken to be the order in which the serials were first tested.\n"
}

fn cut_warning(line: Int) -> Text {
  "Line {line} has no line ending, so it may have been cut off, and may change the findings above.\n"
}

fn Report.unreadable_list(self) -> Text {
  claim result.starts_with("{@day.unreadable.size.with_noun("row")} couldn't be read")

  count = @day.unreadable.size
  var text = "{count.with_noun("row")} couldn't be read, and may change the findings above. See {unreadable_sheet_name}.\n"
  for row in @day.unreadable.first_items(max_quoted_rows) {
    quoted = printf.replace_control_chars(row.text.first_bytes(max_quoted_bytes).replace("\t", " "))
    ellipsis = if row.text.size > max_quoted_bytes { "..." } else { "" }
    text.add("- Line {row.line}, as {row.reason}: {quoted}{ellipsis}\n")
  }

  if count > max_quoted_rows {
    text.add("- And {(count - max_quoted_rows).with_commas()} more.\n")
  }

  text
}
