#!/usr/bin/env python3
"""Mails a million rows with --watch. They're of one cavity, which makes the most stretches."""
import re
import time
import relay

with open("day.csv", "w") as file:
    print("serial,connector,cavity,tool,result", file=file)
    for n in range(1_000_000):
        has_failed = n % 100 == 0 or n == 999_901
        print(f"H{n},J1,3,T1,{'FAIL' if has_failed else 'PASS'}", file=file)

for value, stretch in [
        ("2/2", "2 of 2, from H999900 to H999901"),
        ("11/999", "11 of 999, from H998903 to H999901"),
        ("2/2 --tool T1", "2 of 2, from H999900 to H999901")]:
    started = time.monotonic()
    ended, [mail] = relay.run("--no-tls", "--watch", *value.split())
    seconds = time.monotonic() - started
    print(f"--watch {value} took {seconds:.1f} s")
    assert seconds < 60
    body = relay.body(mail)
    assert f"- T1: J1 cavity 3 failed {stretch}, and 10,001 of 1,000,000 in all\n" in body, body
    assert re.search(r"^Total +1,000,000 +10,001 +0 +1\.00%$", body, re.M), body
    assert len(relay.sheets(mail)["first-test-failures.csv"]) == 10_002
