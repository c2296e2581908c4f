const header = "serial,connector,cavity,tool,result\n"

test "columns are found by name, whatever their order, case or separator" {
  separator = each(",", ";", "\t")
  file = "\u{feff}Result,ohms, TOOL ,cavity,connector,serial\r\n fail ,9.5,T1,3,J1,\"S 1\"\r\n"
  found = read(file.replace(",", separator))
  expect found.unreadable == []
  expect found.rows == [
    Row {
      line: 2,
      serial: "S 1",
      cavity: Cavity { connector: "J1", position: "3" },
      tool: "T1",
      has_failed: true,
      crimped_at: none,
      cells: [" fail ", "9.5", "T1", "3", "J1", "S 1"],
    },
  ]
}

test "an unreadable row is listed with its reason, and costs no other row" {
  (text, reason) = each(
    ("S2,J1,3,T1", "it has 4 cells, and the header has 5"),
    ("S2,J1,3,T1,FAIL,x", "it has 6 cells, and the header has 5"),
    ("S2,J1,3, ,FAIL", "the tool is blank"),
    (",,,,", "the serial is blank"),
    ("S2,J1,3,T1,FA", "the result isn't PASS or FAIL"),
    ("S2,\"J1,3,T1,FAIL", "a quote isn't closed"),
    ("S2,J\u{1b}1,3,T1,FAIL", "the connector has a control character"),
  )

  found = read("{header}S1,J1,3,T1,PASS\n\n{text}\r\nS3,\"J1\",3,T1,FAIL")
  expect found.rows.map(row => (row.line, row.has_failed)) == [(2, false), (5, true)]
  expect found.unreadable == [UnreadableRow { line: 4, reason, text }]
}

test "a row that isn't UTF-8 is listed" {
  found = read(concat([header, "S", [0xff], ",J1,3,T1,FAIL\n"]))
  expect found.unreadable
    == [UnreadableRow { line: 2, reason: "it isn't UTF-8 text", text: "S\u{fffd},J1,3,T1,FAIL" }]
}

test "a lone CR can't hide a second row on the line" {
  found = read("{header}S1,J1,3,T1,PASS\rS2,J1,3,T1,FAIL\n")
  expect found.rows == [] and found.unreadable.size == 1
}

test "where there are crimp times, a row needs one" {
  time = each("", "06:30", "2027-02-30 06:30:00", "2027-01-07", "20270107")
  found = read("serial,connector,cavity,tool,result,crimped_at\nS1,J1,3,T1,FAIL,{time}")
  expect found.rows == [] and found.unreadable.size == 1
}

test "a crimp time is the moment that it names, to the second or less" {
  (text, expected) = each(
    ("2027-01-07 06:30:15", "2027-01-07T06:30:15.000Z"),
    ("2027-01-07 18:30", "2027-01-07T18:30:00.000Z"),
    ("2027-01-07 00:00:00", "2027-01-07T00:00:00.000Z"),
    ("2027-01-07t06:30:15.25", "2027-01-07T06:30:15.250Z"),
    ("2027-01-07T00:30+01:00", "2027-01-06T23:30:00.000Z"),
    ("9999-12-31 23:59:59", "9999-12-31T23:59:59.000Z"),
  )

  expect parse_time(text).map(moment => "{moment}") == expected
}

type Digit = Int where 0 <= it <= 9

test "no part of a time is read as some other minute" (hour: Digit, tens: Digit, ones: Digit) {
  (hh, mm) = ((hour * 2).zero_pad(2), "{tens % 6}{ones}")
  (to_the_minute, rest) = each<(Text, Text)>(
    ("2027-01-07 {hh}:{mm}", ":45.125"),
    ("2027-01-07T{hh}:{mm}", ":45Z"),
    ("2027-007t{hh}:{mm}", "+00:00"),
    ("2027-W01-4T{hh}:{mm}", ":45"),
    ("20270107T{hh}{mm}", "45Z"),
  )

  whole = to_the_minute + rest
  expect parse_time(to_the_minute) is not none and parse_time(whole) is not none
  for size in 0..=whole.size {
    moment = parse_time(whole.first_bytes(size)) else continue
    expect "{moment}".starts_with("2027-01-07T{hh}:{mm}:")
  }
}

expect parse_time("2027-01-07 06:30:00") == parse_time("2027-01-07T07:30+01:00")
expect read("") fails :no_header
expect read("S1,J1,3,T1,PASS\n") fails :missing_column(:serial)
expect read("serial,connector,cavity,result\n") fails :missing_column(:tool)
expect read("serial;connector;cavity;result\n") fails :missing_column(:tool)
expect read("serial,connector,cavity,tool,result,Tool\n") fails :repeated_column(:tool)

test "damage to one byte of a row loses no row" (position: u8, byte: u8) {
  var row = copy "S2,\"J1\",3,T1,FAIL".bytes
  row[Int(position) % row.size] = byte
  found = read(concat([header, "S1,J1,3,T1,PASS\n", row, "\nS3,J1,3,T1,FAIL\n"]))
  expect found.rows.first()?.serial == "S1" and found.rows.last()?.serial == "S3"
  expect found.rows.size + found.unreadable.size
    == 2 + row.split('\n').filter(part => not part.is_empty()).size
}

test "an unreadable row keeps its whole text, however long" {
  text = " S2,{"é".repeat(each(60, 5000))},end "
  expect read("{header}{text}\r\n").unreadable.map(row => row.text) == [text]
}

test "serials, connectors, cavities and tools are read as they're written" {
  value = each("h1", "H1", "03", "H-1", "H  1", "é1", "9".repeat(300)[..])
  [row] = read("{header}{value},{value},{value},{value},FAIL").rows else panic("there's one row")
  expect [row.serial, row.cavity.connector, row.cavity.position, row.tool].all(
    cell => cell == value
  )
}

test "a row of empty cells is listed in a file with tabs too" {
  found = read("{header},,,,\n".replace(",", "\t"))
  expect found.unreadable
    == [UnreadableRow { line: 2, reason: "the serial is blank", text: "\t\t\t\t" }]
}

table Cell | text: Str {
  empty    | ""
  space    | " "
  word     | "FAIL"
}

test "whatever the separator, only a line with one blank cell is no row" (rows: List<List<Cell>>) {
  separator = each(",", ";", "\t", "|")
  lines = rows.map(cells => cells.map(cell => cell.text).join(separator))
  found = read(header.replace(",", separator) + lines.join(each("\n", "\r\n")))
  listed = found.rows.map(row => row.line) + found.unreadable.map(row => row.line)
  for at, cells in rows {
    expect listed.has(at + 2) == (cells.size > 1 or cells.has(:word))
  }
}

// All of Unicode's spaces but the line feed and the return, and the usual ones that have no width.
const unseen_chars = " \t\u{b}\u{c}\u{85}\u{a0}\u{1680}\u{2000}\u{2001}\u{2002}\u{2003}\u{2004}\u{2005}\u{2006}\u{2007}\u{2008}\u{2009}\u{200a}\u{2028}\u{2029}\u{202f}\u{205f}\u{3000}\u{ad}\u{200b}\u{200c}\u{200d}\u{200e}\u{200f}\u{2060}\u{feff}"

fn unseen(picks: [u8]) -> Text {
  chars = unseen_chars.char_list()
  picks.map(pick => "{chars[Int(pick) % chars.size]}").join("")
}

test "what can't be seen around a cell changes nothing" (before: List<u8>, after: List<u8>) {
  names = "serial,connector,cavity,tool,result,crimped_at"
  values = "é 1,J\u{a0}1,3,工具,FAIL,2027-01-07 06:30"
  padded = [names, values, ",,,,,"].map(
    line => line.split(',').map(cell => "\"{unseen(before)}{cell}{unseen(after)}\"").join(",")
  )

  found = read(padded.join("\n"))
  expect found.rows.map(row => Row { ..row, cells: [] }) == [
    Row {
      line: 2,
      serial: "é 1",
      cavity: Cavity { connector: "J\u{a0}1", position: "3" },
      tool: "工具",
      has_failed: true,
      crimped_at: parse_time("2027-01-07 06:30"),
      cells: [],
    },
  ]
  expect found.unreadable.map(row => row.reason) == ["the serial is blank"]
}

test "a header that has more of some other separator is still read" {
  file = each(
    "serial;connector;cavity;tool;result;open, short, miswire, high, low, other, none\nA;J1;3;T1;FAIL;",
    "serial\t,connector\t,cavity\t,tool\t,result\t\nA\t,J1\t,3\t,T1\t,FAIL\t",
    "\"serial\t\u{b}\",\"connector\t\u{b}\",\"cavity\t\u{b}\",\"tool\t\u{b}\",\"result\t\u{b}\"\nA,J1,3,T1,FAIL",
  )

  expect read(file).rows.map(row => row.tool) == ["T1"]
}

test "the times are found under each spelling, in any case, which is kept" (capitals: [Bool; 10]) {
  var name = ""
  for at, byte in "crimped{each("_", " ", "-", "")}at".bytes {
    name.push_char(Char(if capitals[at] { byte.upper_ascii() } else { byte }))
  }

  found = read("{name},{header}2027-01-07 06:30,A,J1,3,T1,FAIL\n")
  expect found.has_crimp_times and found.column_names[0] == name
  expect found.rows.map(row => row.crimped_at) == [parse_time("2027-01-07 06:30")]
  expect read("{name},crimped_at,{header}") fails :repeated_column(:crimped_at)
}

test "no other name is taken for one of our columns" {
  name = each(
    "crimped",
    "crimp_time",
    "crimped.at",
    "crimped  at",
    "crimp edat",
    "crimped_at_",
    "re-sult",
  )
  found = read("{name},{header}noon,A,J1,3,T1,FAIL\n")
  expect not found.has_crimp_times and found.rows.size == 1
}
