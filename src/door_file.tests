import tzdata
import ./helpers { at }

// It's 18:00, and the badges 1 to 4 are in stock.
fn read_in(zone_name: Str, bytes: [u8]) -> DoorFile {
  read(bytes, Set.of([1, 2, 3, 4]), tzdata.load(zone_name), at("18:00") + 5s)
}

fn refusal_of(bytes: [u8], zone_name: Str = "UTC") -> Text? {
  _ = read_in(zone_name, bytes) catch refusal { return refusal.message }
  none
}

fn with_third_line(when: Str, door: Str = "Dock") -> Text {
  "badge,time,door\n3,2027-03-01 11:00Z,Dock\n4,{when},{door}\n"
}

test "columns come in any order and case, and what doesn't matter is ignored" {
  lines: [Str] = [
    "\u{feff}",
    ` DOOR ,Name, "Time" ,Name,Badge`,
    "",
    ` "Hall, east" ,O"Brien, 2027-03-01 09:05:59 ,, 000000000000000000000004 `,
    " \t",
    `Dock,"Al" Jones,2027-03-01T09:06,,1`,
  ]
  expect read_in("UTC", lines.join(each("\n", "\r\n", "\r"))) == DoorFile {
    rows: [
      Row { badge: 4, at: at("09:05"), door: "Hall, east" },
      Row { badge: 1, at: at("09:06"), door: "Dock" },
    ],
  }
}

test "a row whose badge isn't in stock is skipped, whatever else it says" {
  row = each("5,yesterday,", "P-77", "0,,", ",,", "-1,x,y", "1.0,x,y", "18446744073709551617,x,y")
  expect read_in("UTC", "badge,time,door\n{row}") == DoorFile { skipped: 1 }
}

test "a time is kept to the minute, and is in the device's zone unless it says otherwise" {
  (zone_name, written, meant) = each(
    ("UTC", "2027-03-01 18:00:59", "2027-03-01T18:00"),
    ("UTC", "2026-09-02 18:00", "2026-09-02T18:00"),
    ("UTC", "2027-03-01T15:00+01:00", "2027-03-01T14:00"),
    ("UTC", "2027-03-01 15:00:30.5+0530", "2027-03-01T09:30"),
    ("America/New_York", "2026-11-01 01:30-05:00", "2026-11-01T06:30"),
    ("America/New_York", "2027-03-01 05:00", "2027-03-01T10:00"),
    ("America/New_York", "2027-03-01 05:00Z", "2027-03-01T05:00"),
    ("Asia/Calcutta", "2027-03-01 15:00", "2027-03-01T09:30"),
    ("Nowhere", "2027-03-01 05:00:01Z", "2027-03-01T05:00"),
  )
  expect read_in(zone_name, with_third_line(written)).rows[1].at == time.parse("{meant}:00Z")
}

test "a bad time refuses the file, with its line and why" {
  (zone_name, written, why) = each(
    ("UTC", "2027-03-01 18:01", "That time hasn't come yet."),
    ("UTC", "2026-09-02 17:59", "That's more than 180 days ago."),
    ("America/New_York", "2026-11-01 01:30", "The clocks showed that time twice"),
    ("Australia/Sydney", "2026-10-04 02:30", "The clocks never showed that time"),
    ("Nowhere", "2027-03-01 05:00", "This device's time zone isn't known"),
  )
  expect refusal_of(with_third_line(written) + "4,also bad,\n\"", zone_name) is some(refusal)
    and refusal.starts_with("Line 3: {why}")
}

test "nothing else is taken for a time" {
  written = each(
    "2027-02-30 10:00",
    "",
    "2027-03-01",
    "2027-03-01 09+01:00",
    "2027-02-28 24:00",
    "2027-03-01 09:05:60",
    "2027-03-01 09:05 PM",
    "2027-03-01 09:05+25:00",
    "2027-03-01é09:05",
    "2027-W09-1 09:05",
    "2027-03-01T09:05[Europe/Paris]",
  )
  expect refusal_of(with_third_line(written))
    == "Line 3: The time has to be a real one, written like 2027-03-01 09:05."
}

test "a door has 1 to 100 characters" {
  expect refusal_of(with_third_line("2027-03-01 10:00", " {"é".repeat(100)} ")) is none
  for door in ["", `" "`, "\u{a0}", "x".repeat(101)] {
    expect refusal_of(with_third_line("2027-03-01 10:00", door))
      == "Line 3: A door has to have 1 to 100 characters."
  }
}

test "bytes that aren't UTF-8 only matter in a swipe's door" {
  start = "badge,time,door,name\n1,2027-03-01 10:00,"
  expect refusal_of(concat([start, "Dock,Ren", [0xe9]])) is none
  expect refusal_of(concat([start, "Caf", [0xe9]]))
    == "Line 2: The door can't be read. Save the file as UTF-8."
}

test "lines are counted as an editor shows them" {
  expect refusal_of("\nbadge,time,door\n\n9,x,\n \n1,2027-03-01 10:00")
    == "Line 6: A door has to have 1 to 100 characters."
}

test "an open quote can't hide the rows after it" {
  expect refusal_of("badge,time,door\n9,\"x\n1,2027-03-01 10:00,Dock\n") is some(refusal)
    and refusal.starts_with("Line 2: That isn't valid CSV")
}

test "a cell can't have a line break of any kind, even in the header" {
  (ending, inner) = (each("\n", "\r\n", "\r\r\n", "\r"), each("\n", "\r\n", "\r"))
  expect refusal_of("badge,time,door{ending}9,x{ending}9,\"two{inner}lines\",{ending}")
    == "Line 3: That isn't valid CSV: a quote isn't closed."
  expect refusal_of("badge,time,door,\"two{inner}lines\"{ending}9,x")
    == "Line 1: That isn't valid CSV: a quote isn't closed."
}

test "a CR alone only ends a line if every line ends that way" {
  rest = each("\n9,a\r9,b\n", "\r9,a\n9,b\r", "\r9,a\r\n9,b\r", "\n\r9,a\n")
  expect refusal_of("badge,time,door{rest}")
    == "Line 2: That isn't valid CSV: a CR isn't followed by an LF."
  expect read_in("UTC", "badge,time,door\r\n9,a\r") == DoorFile { skipped: 1 }
}

test "a row can't have more cells than the header, even empty ones or with no badge" {
  expect refusal_of("badge,time,door\n0,,,,,") is some(refusal)
    and refusal.starts_with("Line 2: It has 6 cells, but the header has 3.")
}

test "the header names each column once" {
  expect refusal_of(" \n") == "That file is empty."
  expect refusal_of("badge,time\n") == "Line 1: The header has no door column."
  expect refusal_of("badge,time,door,Time") == "Line 1: The header has more than one time column."
  expect read_in("UTC", "badge,time,door") == DoorFile {}
}

test "a file has up to 5,000 rows, counting those that are skipped" {
  full = "badge,time,door\n" + "1,2027-03-01 10:00,Dock\n\n9,,\n".repeat(2500)
  expect refusal_of(full) is none
  expect refusal_of(full + "9,,") == "Line 7502: A file can have up to 5,000 rows."
}

table Cell | written: Str {
  plain    | "Dock"
  comma    | ` "Hall, east" `
  doubled  | `"said ""hi"""`
  inches   | `gap of 2"`
  nickname | `"Al" Jones`
}

// A line under the header `badge,time,door,note`. `cells` follow its time, and then perhaps one
// more, whose quote is left open.
type Drawn = blank | empty_cell | row(is_in_stock: Bool, cells: Cells, is_left_open: Bool)
type Cells = List<Cell> where 1 <= it.size <= 3

fn Drawn.written(self) -> Text {
  :row(is_in_stock, cells, is_left_open) = self else return if self is :blank { " " } else { `""` }
  start = "{if is_in_stock { 1 } else { 9 }},2027-03-01 10:00,"
  start + cells.map(it => it.written).join(",") + if is_left_open { `,"ajar` } else { "" }
}

test "each line that isn't blank is counted once, or else the first bad one is named" (
  drawn: List<Drawn>,
) {
  lines = drawn.map(it => it.written())
  ending = each("\n", "\r\n", "\r")

  // Each bad line is taken out in turn, until the file is accepted.
  var kept = List<Text>()
  for i, line in drawn {
    if line is :row(_, cells, is_left_open) and (is_left_open or cells.size > 2) {
      why = if is_left_open { "a quote isn't closed" } else { "It has 5 cells" }
      expect refusal_of(with_header(kept + lines[i..], ending)) is some(refusal)
        and refusal.starts_with("Line {kept.size + 2}: ")
        and refusal.contains(why)
    } else {
      kept.push(lines[i])
    }
  }

  file = read_in("UTC", with_header(kept, ending))
  expect file.rows.size == kept.count(line => line.starts_with("1,"))
  expect file.rows.size + file.skipped == kept.count(line => not line.is_blank())
}

fn with_header(lines: [Text], ending: Str) -> Text {
  "badge,time,door,note{ending}{lines.join(ending)}"
}

test "a damaged file is read or refused, and never panics" (damage: List<(u8, u8)>) {
  var bytes = with_third_line("2027-03-01 10:00:30+01:00").into_bytes()
  for (position, byte) in damage { bytes[Int(position) % bytes.size] = byte }
  _ = refusal_of(bytes, "America/New_York")
}
