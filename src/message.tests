import html
import printf
import ./samples { day_of }

fn mail_for(rows: [Str]) -> smtp.Mail {
  report = Report.new("day.csv", day_of(rows))
  address = smtp.Address.parse("lead@plant.example") else panic("that's an address")
  compose(report, report.draft(), address, address)
}

fn sheets_of(mail: smtp.Mail) -> List<(Text, Text)> {
  mail.attachments.map(file => (file.name, file.bytes.utf8_lossy()))
}

const header = "\u{feff}line,serial,connector,cavity,tool,result\r\n"

test "the counted failures and the unreadable rows have a sheet each" {
  mail = mail_for(["S1,J1,3,T1,FAIL", "S2,J1,3,T1,FAIL", "S1,J1,3,T1,PASS", "S3,J1"])
  expect mail.subject == "Crimp faults in day.csv: 0 tools flagged, 1 failure, 1 unreadable row"
  expect sheets_of(mail) == [
    ("failing-rows.csv", "{header}3,S2,J1,3,T1,FAIL\r\n"),
    (
      "unreadable-rows.csv",
      "\u{feff}line,reason,text\r\n5,\"it has 2 cells, and the header has 5\",\"S3,J1\"\r\n",
    ),
  ]
}

test "a clean day's sheet has only its header" {
  mail = mail_for(["S1,J1,3,T1,PASS"])
  expect mail.subject == "Crimp faults in day.csv: 0 tools flagged, 0 failures"
  expect sheets_of(mail) == [("failing-rows.csv", header)]
}

test "a file with no results doesn't pass for a clean day" {
  expect mail_for([]).subject == "Crimp faults in day.csv: no results were read"
}

test "a cell can't become a formula, a number or markup" {
  mail = mail_for(["007,=A1,3,<b>,FAIL"])
  expect csv.rows(sheets_of(mail)[0].1, ',')[1] == ["2", "'007", "'=A1", "3", "<b>", "FAIL"]
  expect mail.html is some(page) and page.text().contains("&lt;b&gt;")
}

test "the body quotes the first unreadable rows, and the sheet has them all" {
  mail = mail_for(["x"; 25])
  expect mail.text.count("- Line ") == 20 and mail.text.ends_with("- And 5 more.\n")
  expect csv.rows(sheets_of(mail)[1].1, ',').size == 26
}

test "whatever the rows hold, the mail can be written" (rows: List<Text>) {
  mail_for(rows.map(row => row[..])).validate()
}

test "the HTML shows just the mail's text" (line: Text) {
  body = "<b> &amp; {printf.replace_control_chars(line)}\n  T1\n"
  page = as_html(body)
  escaped = page.text().trim_prefix("<pre style='white-space: pre-wrap'>").trim_suffix("</pre>")
  expect not escaped.has('<') and html.unescape(escaped) == body
}

test "an unreadable row reads back whole from its sheet" (cells: List<Text>) {
  text = "={cells.join(",").replace("\n", "")},,,,,,x"
  sheet = csv.rows(sheets_of(mail_for([text]))[1].1, ',')
  expect sheet.size == 2 and csv.unescape_formula(sheet[1][2]) == text
}
