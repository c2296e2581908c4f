import html
import printf
import ./samples { day_of }
import ./watch_list { Threshold }

fn mail_for(rows: [Str], threshold: Threshold? = none, tool: Text? = none) -> smtp.Mail {
  report = Report.new("day.csv", day_of(rows), threshold, tool)
  address = smtp.Address.parse("lead@plant.example") else panic("that's an address")
  compose(report, report.draft(), address, address)
}

fn sheets_of(mail: smtp.Mail) -> List<(Text, Text)> {
  mail.attachments.map(file => (file.name, file.bytes.utf8_lossy()))
}

const header = "\u{feff}line,serial,connector,cavity,tool,result\r\n"

test "the counted failures and the unreadable rows have a sheet each" {
  mail = mail_for(["S1,J1,3,T1,FAIL", "S2,J1,3,T1,FAIL", "S1,J1,3,T1,PASS", "S3,J1"])
  expect mail.subject == "Crimp faults in day.csv: 0 tools flagged, 1 failure, 1 unreadable row"
  expect sheets_of(mail) == [
    ("failing-rows.csv", "{header}3,S2,J1,3,T1,FAIL\r\n"),
    (
      "unreadable-rows.csv",
      "\u{feff}line,reason,text\r\n5,\"it has 2 cells, and the header has 5\",\"S3,J1\"\r\n",
    ),
  ]
}

test "a clean day's sheet has only its header" {
  mail = mail_for(["S1,J1,3,T1,PASS"])
  expect mail.subject == "Crimp faults in day.csv: 0 tools flagged, 0 failures"
  expect sheets_of(mail) == [("failing-rows.csv", header)]
}

test "a file with no results doesn't pass for a clean day" {
  expect mail_for([]).subject == "Crimp faults in day.csv: no results were read"
}

test "a cell can't become a formula, a number or markup" {
  mail = mail_for(["007,=A1,3,<b>,FAIL"])
  expect csv.rows(sheets_of(mail)[0].1, ',')[1] == ["2", "'007", "'=A1", "3", "<b>", "FAIL"]
  expect mail.html is some(page) and page.text().contains("&lt;b&gt;")
}

test "the body quotes the first unreadable rows, and the sheet has them all" {
  mail = mail_for(["x"; 25])
  expect mail.text.count("- Line ") == 20 and mail.text.ends_with("- And 5 more.\n")
  expect csv.rows(sheets_of(mail)[1].1, ',').size == 26
}

test "whatever the rows hold, the mail can be written" (rows: List<Text>) {
  mail_for(rows.map(row => row[..])).validate()
}

test "the HTML shows just the mail's text" (line: Text) {
  body = "<b> &amp; {printf.replace_control_chars(line)}\n  T1\n"
  page = as_html(body)
  escaped = page.text().trim_prefix("<pre style='white-space: pre-wrap'>").trim_suffix("</pre>")
  expect not escaped.has('<') and html.unescape(escaped) == body
}

test "an unreadable row reads back whole from its sheet" (cells: List<Text>) {
  text = "={cells.join(",").replace("\n", "")},,,,,,x"
  sheet = csv.rows(sheets_of(mail_for([text]))[1].1, ',')
  expect sheet.size == 2 and csv.unescape_formula(sheet[1][2]) == text
}

const two_of_three = Threshold { failures: 2, tests: 3 }
const first_header = "\u{feff}line,latest,serial,connector,cavity,tool,result\r\n"

test "--watch attaches the failed first tests last, and leaves the other sheets alone" {
  rows: List<Str> = [
    "S2,J1,3,T1,fail",
    "007,=A1,3,T1,FAIL",
    "S3,J1,3,T1,PASS",
    "S3,J1",
    "S2,J1,3,HAND,pass",
    "S3,J1,3,T1,FAIL",
    "007,=A1,3,T1,FAIL",
  ]

  guarded = `"'007","'=A1","3","T1","FAIL"`
  expect sheets_of(mail_for(rows))[0].1.ends_with("\"8\",{guarded}\r\n")

  sheet = "{first_header}2,PASS,S2,J1,3,T1,fail\r\n\"3\",\"FAIL\",{guarded}\r\n"
  expect sheets_of(mail_for(rows, two_of_three))
    == sheets_of(mail_for(rows)) + [("first-test-failures.csv", sheet)]
}

test "--watch attaches its sheet even on a clean day" {
  mail = mail_for(["S1,J1,3,T1,PASS"], two_of_three)
  expect mail.subject == "Crimp faults in day.csv: 0 tools flagged, 0 failures, 0 cavities to watch"
  expect sheets_of(mail)
    == [("failing-rows.csv", header), ("first-test-failures.csv", first_header)]
}

test "--watch adds nothing if no row could be read" {
  row = each("", "S1,J1,3,T1,OPEN")
  watched = mail_for([row], two_of_three)
  plain = mail_for([row])
  expect watched.subject == plain.subject and watched.text == plain.text
  expect sheets_of(watched) == sheets_of(plain)
}

test "a mail about one tool has its failures, on the file's own lines, and every unreadable row" {
  rows: List<Str> = [
    "S1,J1,4,T10,FAIL",
    "S1,J1,3,T1,FAIL",
    "S2,J1,3,t1,FAIL",
    "S3,J1,3,T1,FAIL",
    "S3,J1,4,T10,OPEN",
    "S1,J1,3,HAND,PASS",
  ]

  mail = mail_for(rows, two_of_three, "T1")
  expect mail.subject
    == "Crimp faults in day.csv for T1: 0 tools flagged, 1 failure, 1 cavity to watch, 1 unreadable row"
  expect mail.text.starts_with("Crimp faults in day.csv for T1: 2 rows read.\n")
  expect mail.text.ends_with("- Line 6, as the result isn't PASS or FAIL: S3,J1,4,T10,OPEN\n")
  expect sheets_of(mail) == [
    ("failing-rows.csv", "{header}5,S3,J1,3,T1,FAIL\r\n"),
    sheets_of(mail_for(rows))[1],
    (
      "first-test-failures.csv",
      "{first_header}3,PASS,S1,J1,3,T1,FAIL\r\n5,FAIL,S3,J1,3,T1,FAIL\r\n",
    ),
  ]
}

test "whatever a tool is called, the mail about it can be written" (name: Text, is_long: Bool) {
  line = "S1,J1,3,T{name.repeat(if is_long { 1000 } else { 1 })},FAIL"
  for row in day_of([line]).rows { mail_for([line], two_of_three, row.tool).validate() }
}
