#!/usr/bin/env python3
"""Has the built program send to a real socket, and reads its mail with Python's own parsers."""
import relay

with open("day.csv", "w", encoding="utf-8") as file:
    file.write("""serial,connector,cavity,tool,result,note
S1,J1,3,T1,FAIL,"open, 9 kΩ"
S2,J1,3,T1,FAIL,
S2,J1,4,T1,FAIL,
S3,J1,3,T1,FAIL,
S2,J1,4,T1,PASS,retest
S4,J1
""")

ended, [mail] = relay.run("--no-tls")
assert ended.returncode == 0, ended
assert (mail["From"], mail["To"]) == ("qe@plant.example", "lead@plant.example")
assert mail["Subject"] == "Crimp faults in day.csv: 1 tool flagged, 3 failures, 1 unreadable row"
assert relay.body(mail) == ended.stdout
expected_sheets = {
    "failing-rows.csv": [
        ["line", "serial", "connector", "cavity", "tool", "result", "note"],
        ["2", "S1", "J1", "3", "T1", "FAIL", "open, 9 kΩ"],
        ["3", "S2", "J1", "3", "T1", "FAIL", ""],
        ["5", "S3", "J1", "3", "T1", "FAIL", ""],
    ],
    "unreadable-rows.csv": [
        ["line", "reason", "text"],
        ["7", "it has 2 cells, and the header has 6", "S4,J1"],
    ],
}
assert relay.sheets(mail) == expected_sheets, relay.sheets(mail)

# This relay has no TLS, so it gets nothing unless the engineer allows that.
ended, mails = relay.run()
assert (ended.returncode, mails) == (1, []), ended
assert "doesn't offer TLS" in ended.stderr, ended
