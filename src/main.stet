// The crimp-mailer command.
import cli
import io
import smtp
import system
import user
import server/mail
import ./delivery
import ./message
import ./notes
import ./report { Report, failures_sheet_name, unreadable_sheet_name }
import ./results
import ./watch { first_failures_sheet_name }
import ./watch_list { Threshold }

// One run never sends a second mail, makes no other connection, and starts no program but the
// editor.
claim before mail.send(_, _, _) { not mail.send called }
claim never uses programs except [user.any_editor]
claim never uses network except [mail.send, network.io]

// The relay is given the report of the file that was named, for the lead alone. Its text is the
// draft, or else has all of the draft and all that the editor saved, undamaged.
claim before mail.send(_, sent, _) {
  any cli.read<Options>(_, _, _, _, _) returned options {
    any read_report(file, threshold, _) returned report {
      file.path() == options.file.path()
        and threshold == options.watch
        and report.tool == options.tool
        and options.to is some(to)
        and smtp.Address.parse(to) is some(lead)
        and message.is_only_for(sent, lead)
        and sent.subject == report.subject()
        and sent.html == message.as_html(sent.text)
        and sent.attachments.size
          == 1 + Int(report.day.unreadable.size > 0) + Int(report.watch is not none)
        and message.is_sheet(sent.attachments[0], failures_sheet_name, report.failures_sheet())
        and (report.day.unreadable.is_empty()
          or message.is_sheet(
            sent.attachments[1],
            unreadable_sheet_name,
            report.unreadable_sheet(),
          ))
        and (if report.watch is some(watched) {
          message.is_sheet(
            sent.attachments[sent.attachments.size - 1],
            first_failures_sheet_name,
            watched.sheet(report.day.column_names),
          )
        })
        and if options.add_notes {
          notes.keeps_lines(report.draft(), sent.text)
            and notes.are_undamaged(report.draft(), sent.text)
            and any user.any_editor(_, _, _) returned :saved(edited) {
              notes.keeps_notes(edited, sent.text)
            }
        } else {
          sent.text == report.draft()
        }
    }
  }
}

// No mail is sent for a name that no readable row has.
claim before mail.send(_, _, _) {
  any cli.read<Options>(_, _, _, _, _) returned options {
    any read_report(_, _, _) returned report { has_tool(report.day, options.tool) }
  }
}

spec fn has_tool(day: results.Results, tool: Text?) -> Bool {
  if tool is some(name) {
    any row in day.rows { row.tool == name }
  }
}

// Mails the line lead a day's continuity failures, grouped by crimp tool and cavity.
data Options {
  file: cli.File,     // the tester's CSV file
  to: Text?,          // the line lead's address
  sender: Text?,      // your own address
  add_notes: Bool,    // open the draft in $VISUAL or $EDITOR, to add notes
  watch: Threshold?,  // list the cavities that failed K of N consecutive first tests
  tool: Text?,        // report on this crimp tool alone
  dry_run: Bool,      // print the mail's text, and send nothing
  no_tls: Bool,       // don't use TLS, for a relay on this machine
}

Options is cli.Cli {
  file as "FILE",
  to as "--to ADDRESS",
  sender as "--from ADDRESS",
  add_notes as "-e --edit",
  watch as "--watch K/N",
  tool as "--tool NAME"
}

// The ways that a run can fail.
type Failure = bad_input(reason: Text) | not_sent(reason: Text) | maybe_sent

fn read_report(file: cli.File, threshold: Threshold?, tool: Text?) -> Report {
  claim if succeeds {
    any io.read(path, _) returned contents {
      path == file.path() and results.read(contents) == result.day
    }
  }

  claim if succeeds {
    result.watch?.threshold == if result.day.rows.is_empty() { none } else { threshold }
  }

  // A file that was read is refused only for a name that none of its readable rows has.
  claim every results.read(_) returned day { succeeds == has_tool(day, tool) }
  claim if succeeds { result.tool == tool and has_tool(result.day, tool) }

  bytes = io.read(file.path()) catch e { fail Failure.bad_input("{e}") }
  day = results.read(bytes) catch problem {
    fail Failure.bad_input("{file.text()}, line 1: {problem}")
  }

  // A slip in typing mustn't look like a clean day.
  if tool is some(wanted) and not day.rows.any(row => row.tool == wanted) {
    fail Failure.bad_input("--tool: no readable row of {file.text()} names \"{wanted}\"")
  }

  (folder_or_name, name) = file.text().cut_last('/')
  Report.new(name else folder_or_name, day, threshold, tool)
}

fn parse_address(option: Str, given: Text?) -> smtp.Address {
  text = given else fail Failure.bad_input("{option} is needed, except with --dry-run")
  smtp.Address.parse(text) else fail Failure.bad_input("{option} has to be one email address")
}

fn show(body: Str) {
  io.write_stdout(body) catch e {
    fail Failure.not_sent("the mail's text couldn't be printed: {e}")
  }
}

fn open_editor(text: Str) -> Text {
  edited = user.any_editor(text, io.temp_folder(), ".txt") catch e { fail Failure.not_sent("{e}") }
  match edited {
    :saved(saved) => saved
    :no_editor => fail Failure.bad_input("--edit needs VISUAL or EDITOR to name an editor")
    :failed(status) => fail Failure.not_sent("the editor failed: {status}")
    :draft_left(path, status) =>
      fail Failure.not_sent("the editor failed: {status}. Your notes are in {path}")
  }
}

// Returns the mail's text. It's printed first, so that the notes survive if it's refused here or by
// the relay.
fn prepare_body(draft: Str, add_notes: Bool) -> Text {
  claim if succeeds {
    if add_notes { notes.check(draft, result).is_empty() } else { result == draft }
  }

  if not add_notes {
    show(draft)
    return draft
  }

  body = notes.without_instructions(open_editor(notes.with_instructions(draft)))
  show(body) catch failure {
    _ = Stderr.write(body)  // The editor's file is gone, so this is the only copy of the notes.
    fail failure
  }

  problems = notes.check(draft, body)
  if not problems.is_empty() {
    fail Failure.not_sent(problems.map(problem => problem.message()).join(". Also, "))
  }

  body
}

fn run(options: Options) {
  claim if options.dry_run { mail.send never called }
  claim if succeeds and not options.dry_run { mail.send returned :accepted(_) }
  claim if mail.send returned :accepted(_) { succeeds }
  claim if mail.send returned :outcome_unknown(_) { fails :maybe_sent }

  // However the run ends, the engineer gets back what the editor saved.
  claim after user.any_editor(_, _, _) returned outcome {
    if outcome is :saved(edited) {
      any io.write_stdout(text) returned _ { notes.keeps_notes(edited, text) }
        or any Stderr.write(text) returned _ { notes.keeps_notes(edited, text) }
    }
  }

  report = read_report(options.file, options.watch, options.tool)
  if options.dry_run {
    _ = prepare_body(report.draft(), options.add_notes)
    return
  }

  lead = parse_address("--to", options.to)
  sender = parse_address("--from", options.sender)
  relay = delivery.relay(uses_tls: not options.no_tls) catch e { fail Failure.bad_input("{e}") }
  body = prepare_body(report.draft(), options.add_notes)
  match delivery.send(relay, message.compose(report, body, sender, lead)) {
    :sent => io.print_error("crimp-mailer: sent to {lead.as_str()}")
    :not_sent(reason) => fail Failure.not_sent(reason)
    :maybe_sent => fail Failure.maybe_sent
  }
}

fn report_error(exit_code: u8, text: Str) -> u8 {
  io.report(exit_code, "crimp-mailer: {system.unquoted_line(text)}")
}

fn main() -> u8 {
  // The engineer is never told that an unsent mail went, nor led to send a second copy.
  claim before io.print_error(_) { mail.send returned :accepted(_) }
  claim every cli.read<Options>(_, _, _, _, _) returned options {
    options.dry_run or (result == 0) == (mail.send returned :accepted(_))
  }

  claim if mail.send returned :outcome_unknown(_) { result == 3 }
  claim every cli.read<Options>(_, _, _, _, _) returned options {
    if options.dry_run { mail.send never called }
  }

  options = cli.read<Options>("crimp-mailer", reject_repeats: true) catch e { return cli.report(e) }
  run(options) catch failure {
    return match failure {
      :not_sent(reason) => report_error(1, "nothing was sent: {reason}")
      :bad_input(reason) => report_error(2, reason)
      :maybe_sent => report_error(
        3,
        "the relay didn't confirm the mail. Ask whether it came before you send it again",
      )
    }
  }

  0
}
