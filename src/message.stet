// Builds the lead's mail, with its sheets.
import csv
import markup
import smtp
import ./report { Report, failures_sheet_name, unreadable_sheet_name }

// `body` is the report's draft, with any notes.
pub fn compose(report: Report, body: Str, sender: smtp.Address, lead: smtp.Address) -> smtp.Mail {
  var attachments: List<smtp.Attachment> = [sheet(failures_sheet_name, report.failures_sheet())]
  if report.has_unreadable_rows() {
    attachments.push(sheet(unreadable_sheet_name, report.unreadable_sheet()))
  }

  // Many mail programs show plain text in a proportional font, which would break up the table.
  html: Html = "<pre style='white-space: pre-wrap'>{body}</pre>"
  smtp.Mail {
    sender: smtp.Mailbox { name: "", address: sender },
    to: [smtp.Mailbox { name: "", address: lead }],
    subject: report.subject(),
    text: body,
    html,
    attachments,
  }
}

// The first row is the header.
fn sheet(name: Str, rows: [List<Text>]) -> smtp.Attachment {
  // As :words, a serial such as 007 or 1E5 isn't changed to a number.
  var writer = csv.Writer.for_people(',', List.filled(rows[0].size, csv.ColumnFormat.words))
  for row in rows { writer.write_row(row) }

  // Excel needs the byte-order mark to read the file as UTF-8.
  smtp.Attachment {
    name,
    media_type: "text/csv",
    bytes: "\u{feff}{writer.take_text()}".into_bytes(),
  }
}
