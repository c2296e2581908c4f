#!/usr/bin/env python3
"""Times a dry run that finds flags in a million rows, where one tool has very many cavities."""
import datetime
import time
import relay

cavity_count = 250_000
start = datetime.datetime(2027, 1, 7)

# Cavity 0 is crimped first, from the last serial back, so its order is no other cavity's. Then each
# of the others is crimped on three neighboring serials, and fails on them. The first is broken by X.
with open("day.csv", "w") as file:
    def write(serial, cavity, result, tick):
        crimped_at = start + datetime.timedelta(milliseconds=10 * tick)
        print(f"{serial},J1,{cavity},T1,{result},{crimped_at}", file=file)

    print("serial,connector,cavity,tool,result,crimped_at", file=file)
    for n in range(cavity_count + 3):
        write(f"H{n}", 0, "PASS", -n)
    for cavity in range(1, cavity_count + 1):
        for n in range(3):
            write(f"H{cavity + n}", cavity, "FAIL", 10 * cavity + 2 * n)
    write("X", 0, "PASS", 11)

started = time.monotonic()
ended, _ = relay.run("--dry-run")
seconds = time.monotonic() - started
print(f"a million rows took {seconds:.1f} s")
assert ended.returncode == 0 and seconds < 60, ended.stderr
assert {line for line in ended.stdout.splitlines() if line.startswith("- ")} == {
    f"- T1: J1 cavity {n} failed on H{n}, H{n + 1} and H{n + 2}" for n in range(2, cavity_count + 1)}
