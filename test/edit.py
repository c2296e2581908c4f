#!/usr/bin/env python3
"""Has the built program open its draft in stand-ins for an editor."""
import os
import relay

with open("day.csv", "w") as file:
    file.write("serial,connector,cavity,tool,result\nS1,J1,3,T1,FAIL\n")
    file.write("S1,J1,4,T2,FAIL\nS2,J1,4,T2,FAIL\nS3,J1,4,T2,FAIL\nS4,J1\n")
os.mkdir("drafts")


def edit(script, *arguments, **options):
    with open("editor.sh", "w") as file:
        file.write(script)
    return relay.run(
        "--no-tls", "--edit", *arguments, EDITOR="sh editor.sh", TMPDIR="drafts", **options)


add_note = 'printf "#3 die is worn.\\n.\\nReplace it.\\n" >> "$1"\n'
draft = relay.run("--dry-run")[0].stdout
with_note = draft + "#3 die is worn.\n.\nReplace it.\n"

ended, [mail] = edit(add_note)
assert ended.returncode == 0, ended
assert relay.body(mail) == with_note
assert "Replace it." in mail.get_body(("html",)).get_content()

ended, mails = edit(add_note, "--dry-run")
assert (ended.returncode, mails, ended.stdout) == (0, [], with_note), ended

# A changed count isn't sent, and the notes aren't lost.
ended, mails = edit(add_note + 'sed "/^T1 /s/1$/0/" "$1" > changed && cat changed > "$1"')
assert (ended.returncode, mails) == (1, []), ended
assert "changed or removed: T1 " in ended.stderr and "Replace it." in ended.stdout, ended

# Nor is a draft without its flagged cavity, or without its unreadable row.
for start in ["- T2: J1 cavity 4", "- Line 6"]:
    ended, mails = edit(add_note + f'sed "/^{start}/d" "$1" > changed && cat changed > "$1"')
    assert (ended.returncode, mails) == (1, []), ended
    assert f"changed or removed: {start}" in ended.stderr, ended

# What --watch adds is part of the report too.
watch = ["--watch", "2/3"]
ended, [mail] = edit(add_note, *watch)
assert relay.body(mail) == relay.run("--dry-run", *watch)[0].stdout + with_note.removeprefix(draft)
for part in ["1 cavity to watch", "failed 3 of 3", "First tests", "Repaired", "100.00%"]:
    ended, mails = edit(add_note + f'sed "/{part}/d" "$1" > changed && cat changed > "$1"', *watch)
    assert (ended.returncode, mails) == (1, []), ended
    assert "changed or removed: " in ended.stderr and part in ended.stderr, ended

# A draft about one tool is edited in the same way, and a mistyped name opens no editor.
tool = ["--tool", "T2"]
ended, [mail] = edit(add_note, *tool)
assert relay.body(mail) == relay.run("--dry-run", *tool)[0].stdout + with_note.removeprefix(draft)
ended, mails = edit(add_note + 'sed "s/ for T2:/:/" "$1" > changed && cat changed > "$1"', *tool)
assert (ended.returncode, mails) == (1, []) and "day.csv for T2: 3 rows" in ended.stderr, ended
ended, mails = edit("touch opened", "--tool", "t2")
assert (ended.returncode, mails, ended.stdout) == (2, [], "") and not os.path.exists("opened"), ended

# If the mail's text can't be printed, nothing is sent, and the notes still aren't lost.
reader, writer = os.pipe()
os.close(reader)
ended, mails = edit(add_note, stdout=writer)
assert (ended.returncode, mails) == (1, []) and with_note in ended.stderr, ended

for script, reason in [("true", "no notes were added"), ("exit 1", "the editor failed")]:
    ended, mails = edit(script)
    assert (ended.returncode, mails) == (1, []) and reason in ended.stderr, ended
assert os.listdir("drafts") == []

ended, mails = edit(add_note + "exit 1")
[left] = os.listdir("drafts")
assert (ended.returncode, mails) == (1, []) and left in ended.stderr, ended

# The number of failures that aren't counted is part of the report.
with open("day.csv", "a") as file:
    file.write("S1,J1,3,T1,PASS\n")
ended, mails = edit(add_note + 'sed "/^1 failing row/d" "$1" > changed && cat changed > "$1"')
assert (ended.returncode, mails) == (1, []), ended
assert "changed or removed: 1 failing row isn't counted" in ended.stderr, ended


def add_bytes(note, *arguments):
    with open("note", "wb") as file:
        file.write(note)
    return edit('cat note >> "$1"', *arguments)


# A note is sent whole or not at all, and the report's own U+FFFD is no reason to refuse it.
note = "off by ±12 µm\n"
for row in [b"", b"S5,J1,3,T1,\xb5\n"]:
    with open("day.csv", "ab") as file:
        file.write(row)
    draft = relay.run("--dry-run")[0].stdout
    assert ("\ufffd" in draft) == bool(row)
    ended, [mail] = add_bytes(note.encode())
    assert ended.returncode == 0 and relay.body(mail) == draft + note, ended

    for damaged in [note.encode("latin-1"), "12 \ufffdm\n".encode(), "12 µ".encode()[:-1]]:
        for options in [[], ["--dry-run"]]:
            ended, mails = add_bytes(damaged, *options)
            assert (ended.returncode, mails) == (1, []) and "UTF-8" in ended.stderr, ended
            assert ended.stdout == draft + damaged.decode(errors="replace").strip() + "\n", ended

# An editor that saves Latin-1 may change the report's U+FFFD too. The message gives both reasons.
with open("note", "wb") as file:
    file.write((draft + note).encode("latin-1", errors="replace"))
ended, mails = edit('cat note > "$1"')
assert (ended.returncode, mails) == (1, []), ended
assert "UTF-8" in ended.stderr and "changed or removed: - Line 8" in ended.stderr, ended
