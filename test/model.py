#!/usr/bin/env python3
"""Compares the mail with a plain reading of the spec, on random days and on one very large one."""
import collections
import fractions
import html
import math
import random
import re
import time
import relay

Row = collections.namedtuple("Row", "line serial connector cavity tool result crimped_at")


def spelled(letter, number):
    """Returns a name for each number. Neighbors differ only in case, or by a leading zero."""
    return (letter.lower() if number % 2 else letter) + "0" * (number // 2 % 2) + str(number // 4 + 1)


def write_day(seed, serial_count, cavity_count, tool_count, failure_rate, is_timed):
    """Writes day.csv, and returns its readable rows, and the number and text of each other line."""
    rng = random.Random(seed)
    serials = [spelled("S", n) for n in range(serial_count)]
    tests = serials + rng.choices(serials, k=serial_count // 4)
    rng.shuffle(tests)
    rows, unreadable = [], []
    with open("day.csv", "w") as file:
        print("serial,connector,cavity,tool,result" + ",crimped_at" * is_timed, file=file)
        for serial in tests:
            for n in range(cavity_count):
                tool = rng.randrange(tool_count) if rng.random() < 0.1 else n % tool_count
                row = Row(
                    len(rows) + len(unreadable) + 2, serial, spelled("J", n % 2), str(n // 2),
                    spelled("T", tool),
                    "FAIL" if rng.random() < failure_rate else "PASS",
                    f"2027-01-07 06:{rng.randrange(6):02}:{rng.randrange(10):02}" if is_timed else "")
                text = ",".join(row[1:] if is_timed else row[1:-1])
                if rng.random() < 0.03:
                    text = rng.choice([text[:5], '"' + text, text + ",", text + ", and so on" * 20])
                    unreadable.append((row.line, text))
                else:
                    rows.append(row)
                print(text, file=file)
    return rows, unreadable


def first_streaks(rows, failures):
    """Returns each tool, connector and cavity that's flagged, with its first three serials."""
    # The time of each tool's earliest crimp on a serial, of any cavity and of each one.
    any_times, own_times = collections.defaultdict(dict), collections.defaultdict(dict)
    for row in sorted(rows, key=lambda row: row.crimped_at):
        any_times[row.tool].setdefault(row.serial, row.crimped_at)
        own_times[row.tool, row.connector, row.cavity].setdefault(row.serial, row.crimped_at)
    failed = collections.defaultdict(set)
    for row in failures:
        failed[row.tool, row.connector, row.cavity].add(row.serial)
    streaks = []
    for key, serials in failed.items():
        times = any_times[key[0]] | own_times[key]
        order = sorted(any_times[key[0]], key=times.get)
        at = "".join("F" if serial in serials else "." for serial in order).find("FFF")
        if at >= 0:
            streaks.append((*key, *order[at:at + 3]))
    return streaks


def send(only, *options):
    """Mails the day, about `only` that tool unless it's None."""
    return relay.run("--no-tls", *options, *(["--tool", only] if only else []))


def counted(number, noun):
    return f"{number:,} {noun}" + "s" * (number != 1)


def check(*shape, only=None):
    rows, unreadable = write_day(*shape)
    started = time.monotonic()
    ended, [mail] = send(only)
    seconds = time.monotonic() - started
    assert ended.returncode == 0, (shape, ended.stderr)
    body, sheets = relay.body(mail), relay.sheets(mail)
    page = mail.get_body(("html",)).get_content().replace("\r\n", "\n")
    assert html.unescape(re.sub("<[^>]*>", "", page)).strip() == body.strip(), shape

    latest = {(row.serial, row.connector, row.cavity): row for row in rows}
    all_failures = sorted(row for row in latest.values() if row.result == "FAIL")
    failures = [row for row in all_failures if only in (None, row.tool)]
    assert [cells[:6] for cells in sheets["failing-rows.csv"][1:]] == [
        [str(row.line), *row[1:6]] for row in failures], shape
    listed = sheets.get("unreadable-rows.csv", [])[1:]
    assert [(int(line), text) for line, _, text in listed] == unreadable, shape
    assert re.findall(r"^- Line (\d+),", body, re.M) == [str(n) for n, _ in unreadable[:20]], shape

    counts = collections.Counter((row.tool, row.connector, row.cavity) for row in failures)
    table = re.findall(r"^([Tt]\d+) +([Jj]\d) +(\d+) +([\d,]+)$", body, re.M)
    assert sorted(table) == sorted((*key, f"{count:,}") for key, count in counts.items()), shape
    assert not failures or re.search(rf"^Total +{len(failures):,}$", body, re.M), shape

    replaced = failure_count(
        row for row in rows if only in (None, row.tool) and latest[row[1:4]] is not row)
    replaced_paragraph = (
        f"{counted(replaced, 'failing row')} {'is' if replaced == 1 else 'are'}n't counted, "
        "as a later row has the same serial and cavity.\n\n")
    between = re.search(r"^(?:Total .*|No failures were counted\.)\n\n((?s:.*))The order of", body, re.M)
    assert between[1] == (replaced_paragraph if replaced else ""), shape

    flagged = [streak for streak in first_streaks(rows, all_failures) if only in (None, streak[0])]
    named = re.findall(r"^- (\w+): (\w+) cavity (\d+) failed on (\w+), (\w+) and (\w+)$", body, re.M)
    assert sorted(named) == sorted(flagged), shape

    title = "Crimp faults in day.csv" + (f" for {only}" if only else "")
    rows_read = sum(only in (None, row.tool) for row in rows)
    assert body.startswith(f"{title}: {counted(rows_read, 'row')} read.\n"), shape
    assert mail["Subject"] == (
        f"{title}: {counted(len({tool for tool, *_ in flagged}), 'tool')} flagged, "
        + counted(len(failures), "failure")
        + (f", {counted(len(unreadable), 'unreadable row')}" if unreadable else "")), shape
    return bool(flagged), len(rows) + len(unreadable), seconds


def watch_list(firsts, k, n):
    """Returns the list's lines, after counting every stretch afresh."""
    by_cavity = collections.defaultdict(list)
    for row in sorted(firsts, key=lambda row: (row.crimped_at, row.line)):
        by_cavity[row.tool, row.connector, row.cavity].append(row)
    lines = []
    for (tool, connector, cavity), tests in by_cavity.items():
        stretches = [tests[at:at + n] for at in range(len(tests) - n + 1)] or [tests]
        worst = max(stretches, key=failure_count)
        if failure_count(worst) >= k:
            lines.append((
                -failure_count(worst), tool, connector, int(cavity),
                f"- {tool}: {connector} cavity {cavity} failed {failure_count(worst)} of {len(worst)}, "
                f"from {worst[0].serial} to {worst[-1].serial}, "
                f"and {failure_count(tests):,} of {len(tests):,} in all\n"))
    return [line[-1] for line in sorted(lines)]


def failure_count(rows):
    return sum(row.result == "FAIL" for row in rows)


def tool_table(firsts, latest):
    def rate(tests):
        return fractions.Fraction(failure_count(tests), len(tests))

    def cells(name, tests):
        if not tests:
            return [name, "0", "0", "0", "-"]
        repaired = sum(row.result == "FAIL" and latest[row[1:4]] == "PASS" for row in tests)
        hundredths = math.floor(rate(tests) * 10000 + fractions.Fraction(1, 2))
        return [name, f"{len(tests):,}", f"{failure_count(tests):,}", f"{repaired:,}",
                f"{hundredths / 100:.2f}%"]

    by_tool = collections.defaultdict(list)
    for row in firsts:
        by_tool[row.tool].append(row)
    tools = sorted(by_tool, key=lambda tool: (-rate(by_tool[tool]), tool))
    table = [["Tool", "Tested", "Failed", "Repaired", "Rate"],
             *(cells(tool, by_tool[tool]) for tool in tools), cells("Total", firsts)]
    widths = [max(map(len, column)) for column in zip(*table)]
    return "".join(
        "  ".join([row[0].ljust(widths[0]), *map(str.rjust, row[1:], widths[1:])]) + "\n"
        for row in table)


def check_watch(k, n, *shape, only=None):
    """Checks that --watch adds just its four things to the mail, and returns the list's size."""
    rows, _ = write_day(*shape)
    _, [plain] = send(only)
    _, [mail] = send(only, "--watch", f"{k}/{n}")
    all_firsts = sorted({row[1:4]: row for row in reversed(rows)}.values())
    firsts = [row for row in all_firsts if only in (None, row.tool)]
    latest = {row[1:4]: row.result for row in rows}

    lines = watch_list(firsts, k, n)
    count = "1 cavity to watch" if len(lines) == 1 else f"{len(lines):,} cavities to watch"
    assert mail["Subject"] == re.sub("failures?", rf"\g<0>, {count}", plain["Subject"]), shape

    heading = f"{count}, for at least {k} failures in {n} first tests:\n"
    paragraph = heading + "".join(lines) if lines else "No cavity to watch.\n"
    title, flags, rest = relay.body(plain).split("\n\n", 2)
    table, order, rest = rest.partition("The order of crimping")
    assert relay.body(mail) == (
        f"{title}\n\n{flags}\n\n{paragraph}\n{table}"
        "First tests, before any repair. The failing ones are in first-test-failures.csv.\n\n"
        f"{tool_table(firsts, latest)}\n{order}{rest}"), shape

    sheets = relay.sheets(plain)
    _, *names = sheets["failing-rows.csv"][0]
    # As in failing-rows.csv, a ' keeps a spreadsheet from changing a time.
    sheet = [["line", "latest", *names]] + [
        [str(row.line), latest[row[1:4]], *row[1:6]] + [f"'{row.crimped_at}"] * bool(row.crimped_at)
        for row in firsts if row.result == "FAIL"]
    assert list(relay.sheets(mail).items()) == [
        *sheets.items(), ("first-test-failures.csv", sheet)], shape
    return len(lines)


were_flagged = {check(seed, 8, 4, 2, 0.4, seed % 2 == 0)[0] for seed in range(100)}
assert were_flagged == {True, False}

sizes = {
    check_watch(k, n, seed, 12, 4, 3, 0.3, seed % 2 == 0)
    for k, n in [(2, 2), (2, 3), (3, 5), (4, 10), (5, 999)] for seed in range(20)}
assert sizes >= {0, 1, 2, 3}
assert check_watch(100, 999, 0, 1500, 22, 2, 0.1, True) > 0

# With eight tools for four cavities, half of them make only stray crimps, some of which are retests.
were_flagged, sizes = set(), set()
for seed in range(30):
    shape = (seed, 12, 4, 8 if seed % 3 == 0 else 3, 0.4, seed % 2 == 0)
    for tool in sorted({row.tool for row in write_day(*shape)[0]}):
        were_flagged.add(check(*shape, only=tool)[0])
        sizes.add(check_watch(2, 3, *shape, only=tool))
assert were_flagged == {True, False} and sizes >= {0, 1, 2}

_, row_count, seconds = check(0, 4000, 100, 20, 0.1, True)
print(f"{row_count:,} rows took {seconds:.1f} s")
