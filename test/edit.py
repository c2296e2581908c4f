#!/usr/bin/env python3
"""Has the built program open its draft in stand-ins for an editor, which are shell scripts.

Each test runs in a folder of its own, and starts with DAY in day.csv.
"""
import os
import pathlib
import relay

DAY = b"""serial,connector,cavity,tool,result
S1,J1,3,T1,FAIL
S1,J1,4,T2,FAIL
S2,J1,4,T2,FAIL
S3,J1,4,T2,FAIL
S4,J1
"""
RETEST = b"S1,J1,3,T1,PASS\n"
LATIN_1_ROW = b"S5,J1,3,T1,\xb5\n"  # The report quotes this with a U+FFFD.

NOTE = "#3 die is worn.\n.\nReplace it.\n"
ADD_NOTE = f'printf "{NOTE}" >> "$1"\n'
NON_ASCII_NOTE = "off by ±12 µm\n"


def write_day(rows):
    pathlib.Path("day.csv").write_bytes(rows)


def draft(*options):
    return relay.run("--dry-run", *options)[0].stdout


def edit(script, *options, **streams):
    pathlib.Path("editor.sh").write_text(script)
    return relay.run(
        "--no-tls", "--edit", *options, EDITOR="sh editor.sh", TMPDIR="drafts", **streams)


def save_bytes(text, *options):
    """Runs with an editor that saves just these bytes."""
    pathlib.Path("saved").write_bytes(text)
    return edit('cat saved > "$1"', *options)


def add_bytes(note, *options):
    pathlib.Path("note").write_bytes(note)
    return edit('cat note >> "$1"', *options)


def expect_sent(run, body):
    ended, [mail] = run
    assert ended.returncode == 0 and relay.body(mail) == body, ended
    return mail


def expect_refused(run, *reasons):
    ended, mails = run
    assert (ended.returncode, mails) == (1, []), ended
    assert all(reason in ended.stderr for reason in reasons), ended
    return ended


def expect_change_refused(sed_command, *options, naming):
    """Adds a note and changes the report. The refusal has to quote a line that starts `naming`."""
    script = ADD_NOTE + f'sed "{sed_command}" "$1" > changed && cat changed > "$1"'
    ended = expect_refused(edit(script, *options), f"changed or removed: {naming}")
    assert NOTE in ended.stdout, ended


def test_a_note_is_sent_with_the_report():
    for options in [[], ["--watch", "2/3"], ["--tool", "T2"]]:
        mail = expect_sent(edit(ADD_NOTE, *options), draft(*options) + NOTE)
        assert "Replace it." in mail.get_body(("html",)).get_content()


def test_a_dry_run_prints_the_note():
    ended, mails = edit(ADD_NOTE, "--dry-run")
    assert (ended.returncode, mails, ended.stdout) == (0, [], draft() + NOTE), ended


def test_a_count_cannot_be_changed():
    expect_change_refused("/^T1 /s/1$/0/", naming="T1 ")


def test_a_flag_or_an_unreadable_row_cannot_be_removed():
    for start in ["- T2: J1 cavity 4", "- Line 6"]:
        expect_change_refused(f"/^{start}/d", naming=start)


def test_the_number_of_replaced_failures_cannot_be_removed():
    write_day(DAY + RETEST)
    expect_change_refused("/^1 failing row/d", naming="1 failing row isn't counted")


def test_what_watch_adds_cannot_be_removed():
    lines = draft("--watch", "2/3").splitlines()
    for part in ["1 cavity to watch", "failed 3 of 3", "First tests", "Repaired", "100.00%"]:
        line = next(line for line in lines if part in line)
        expect_change_refused(f"/{part}/d", "--watch", "2/3", naming=line)


def test_the_name_of_the_tool_cannot_be_removed():
    expect_change_refused(
        "s/ for T2:/:/", "--tool", "T2", naming="Crimp faults in day.csv for T2: 3 rows")


def test_a_mistyped_tool_opens_no_editor():
    ended, mails = edit("touch opened", "--tool", "t2")
    assert (ended.returncode, mails, ended.stdout) == (2, [], ""), ended
    assert not os.path.exists("opened")


def test_notes_that_cannot_be_printed_go_to_standard_error():
    reader, writer = os.pipe()
    os.close(reader)
    expect_refused(edit(ADD_NOTE, stdout=writer), draft() + NOTE)


def test_a_draft_without_notes_is_not_sent():
    expect_refused(edit("true"), "no notes were added")
    expect_refused(edit("exit 1"), "the editor failed")


def test_notes_are_left_in_a_file_if_the_editor_fails():
    run = edit(ADD_NOTE + "exit 1")
    [left] = os.listdir("drafts")
    expect_refused(run, left)
    os.remove(f"drafts/{left}")


def test_a_note_is_sent_whole_even_if_the_report_has_a_u_fffd():
    for rows in [b"", RETEST, RETEST + LATIN_1_ROW]:
        write_day(DAY + rows)
        assert ("\ufffd" in draft()) == (LATIN_1_ROW in rows)
        expect_sent(add_bytes(NON_ASCII_NOTE.encode()), draft() + NON_ASCII_NOTE)


def test_a_damaged_note_is_printed_and_not_sent():
    for rows in [b"", RETEST, RETEST + LATIN_1_ROW]:
        write_day(DAY + rows)
        for note in [NON_ASCII_NOTE.encode("latin-1"), "12 \ufffdm\n".encode(), "12 µ".encode()[:-1]]:
            for options in [[], ["--dry-run"]]:
                ended = expect_refused(add_bytes(note, *options), "UTF-8")
                assert ended.stdout == draft() + note.decode(errors="replace").strip() + "\n", ended


def test_both_reasons_are_given_if_latin_1_changes_the_report_too():
    write_day(DAY + RETEST + LATIN_1_ROW)
    expect_refused(
        save_bytes((draft() + NON_ASCII_NOTE).encode("latin-1", errors="replace")),
        "save the draft as UTF-8, with no \ufffd in your notes. "
        "Also, this line of the report was changed or removed: - Line 8")


for name, test in list(globals().items()):
    if name.startswith("test_"):
        os.makedirs(f"{name}/drafts")
        os.chdir(name)
        write_day(DAY)
        test()
        assert os.listdir("drafts") == [], f"{name} left a draft behind"
        os.chdir("..")
