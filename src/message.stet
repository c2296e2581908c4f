// Builds the lead's mail, with its sheets.
import csv
import markup
import smtp
import ./report { Report, failures_sheet_name, unreadable_sheet_name }
import ./watch { first_failures_sheet_name }

// `body` is the report's draft, with any notes.
pub fn compose(report: Report, body: Str, sender: smtp.Address, lead: smtp.Address) -> smtp.Mail {
  claim result.text == body and result.html == as_html(body) and result.subject == report.subject()
  claim is_only_for(result, lead) and result.sender.address == sender
  claim result.attachments.size
    == 1 + Int(report.has_unreadable_rows()) + Int(report.watch is not none)
  claim is_sheet(result.attachments[0], failures_sheet_name, report.failures_sheet())
  claim if report.has_unreadable_rows() {
    is_sheet(result.attachments[1], unreadable_sheet_name, report.unreadable_sheet())
  }

  claim if report.watch is some(watched) {
    is_sheet(
      result.attachments[result.attachments.size - 1],
      first_failures_sheet_name,
      watched.sheet(report.day.column_names),
    )
  }

  var attachments: List<smtp.Attachment> = [sheet(failures_sheet_name, report.failures_sheet())]
  if report.has_unreadable_rows() {
    attachments.push(sheet(unreadable_sheet_name, report.unreadable_sheet()))
  }

  if report.watch is some(watched) {
    attachments.push(sheet(first_failures_sheet_name, watched.sheet(report.day.column_names)))
  }

  smtp.Mail {
    sender: smtp.Mailbox { name: "", address: sender },
    to: [smtp.Mailbox { name: "", address: lead }],
    subject: report.subject(),
    text: body,
    html: as_html(body),
    attachments,
  }
}

// Many mail programs show plain text in a proportional font, which would break up the table.
pub fn as_html(body: Str) -> Html { "<pre style='white-space: pre-wrap'>{body}</pre>" }

pub spec fn is_only_for(mail: smtp.Mail, lead: smtp.Address) -> Bool {
  mail.to.size == 1 and mail.to[0].address == lead and mail.cc.is_empty() and mail.bcc.is_empty()
}

// The file reads back as just these rows, once any ' that guards a cell is taken off.
pub spec fn is_sheet(file: smtp.Attachment, name: Str, rows: [List<Text>]) -> Bool {
  file.name == name
    and file.content_id == ""
    and file.bytes.starts_with("\u{feff}")
    and csv.is_written_table(file.bytes[3..], rows, ',', true)
}

// The first row is the header.
fn sheet(name: Str, rows: [List<Text>]) -> smtp.Attachment {
  proved require every row in rows { row.size > 0 }
  claim is_sheet(result, name, rows)

  // As :words, a serial such as 007 or 1E5 isn't changed to a number.
  var writer = csv.Writer.for_people(',', List.filled(rows[0].size, csv.ColumnFormat.words))
  for at, row in rows {
    // What's been written reads back as the rows so far.
    invariant csv.is_written_table(writer.pending_text(), rows[..at], ',', true)

    spec before = writer.pending_text()
    writer.write_row(row)
    proof csv.written_table_grows(writer.pending_text(), before, rows, at, writer)
  }

  // Excel needs the byte-order mark to read the file as UTF-8.
  smtp.Attachment {
    name,
    media_type: "text/csv",
    bytes: "\u{feff}{writer.take_text()}".into_bytes(),
  }
}
