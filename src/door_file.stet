// Reads the CSV file that the door system writes.
import calls { CallError }
import csv
import time
import unicode
import zone { Zone }
import ../share/loans { minute_of }
import ./ledger

const most_rows = 5000
const longest_door = 100
const clock_bytes = ascii_set("0123456789:.")

pub data Row { badge: Int, at: Moment, door: Text }

// `skipped` counts the rows whose badges aren't in stock.
pub data DoorFile { rows: List<Row> = [], skipped: Int = 0 }

// Where each cell is in a row.
data Columns { badge: Int, time: Int, door: Int }

// `device_zone` is none if it isn't known.
pub fn read(bytes: [u8], stock: Set<Int>, device_zone: Zone?, now: Moment) -> DoorFile {
  claim if succeeds {
    every row in result.rows { is_timely(row.at, now) }
  }

  // Odd bytes or quotes in a cell that's ignored mustn't refuse the file.
  leniency = csv.Leniency { quotes: :allow_stray, trim_around_quotes: true }
  (text, is_garbled) = (csv.repair(bytes.utf8_lossy(), ',', leniency), bytes.utf8() is none)
  var reader = csv.reader(text, ','), file = DoorFile {}
  if not next_row(edit reader) { fail calls.invalid("That file is empty.") }
  columns = Columns {
    badge: column(reader, "badge"),
    time: column(reader, "time"),
    door: column(reader, "door"),
  }

  while next_row(edit reader) {
    if file.rows.size + file.skipped == most_rows {
      fail bad_line(reader.line, "A file can have up to {most_rows.with_commas()} rows.")
    }

    if cell(reader, columns.badge).parse_digits(10) is some(badge) and stock.has(badge) {
      row = Row {
        badge,
        at: ledger.time_or_now(read_time(cell(reader, columns.time), device_zone), now),
        door: read_door(cell(reader, columns.door), is_garbled),
      } catch refusal {
        fail bad_line(reader.line, refusal.message)
      }

      file.rows.push(row)
    } else {
      file.skipped += 1
    }
  }

  file
}

pub spec fn is_timely(at: Moment, now: Moment) -> Bool {
  at <= now and minute_of(now) - at <= 24h * 180
}

fn bad_line(line: Int, why: Str) -> CallError { calls.invalid("Line {line}: {why}") }

// Moves past blank lines, and returns false at the end of the file.
fn next_row(edit reader: csv.Reader) -> Bool {
  loop {
    has_row = reader.next() catch error {
      fail bad_line(error.line, "That isn't valid CSV: {error.kind.message()}.")
    }

    if not has_row or reader.row.size > 1 or not cell(reader, 0).is_empty() { return has_row }
  }
}

// A row that's too short has blanks at its end.
fn cell(reader: csv.Reader, position: Int) -> Str { unicode.trim(reader.row.get(position) else "") }

fn column(header: csv.Reader, name: Str) -> Int {
  names = header.row.map(it => unicode.trim(it).lower_ascii())
  if names.count(it => it == name) > 1 {
    fail bad_line(header.line, "The header has more than one {name} column.")
  }

  names.find(name) else fail bad_line(header.line, "The header has no {name} column.")
}

fn read_time(text: Str, device_zone: Zone?) -> Moment {
  written = parse_time(text)
    else fail calls.invalid("The time has to be a real one, written like 2027-03-01 09:05.")
  if written.moment() is some(at) { return at }
  why = match device_zone.map(it => written.moment_in(it)) {
    some(:unique(at)) => return at
    some(:ambiguous(_, _)) => "The clocks showed that time twice"
    some(:skipped(_, _)) => "The clocks never showed that time"
    none => "This device's time zone isn't known"
  }

  fail calls.invalid("{why}, so the time needs a Z or an offset.")
}

// ISO 8601 has other forms too, and would take a date alone for its midnight.
fn parse_time(text: Str) -> zone.ParsedTime? {
  if text.size < 16 or text.has('[') { return none }
  _ = try time.Date.parse(text.bytes[..10])
  _ = try time.TimeOfDay.parse(text.bytes[11..text.bytes.skip(11, clock_bytes)])
  zone.parse_iso8601(text)
}

fn read_door(text: Str, is_garbled: Bool) -> Text {
  if not (1 <= text.char_count() <= longest_door) {
    fail calls.invalid("A door has to have 1 to {longest_door} characters.")
  }

  if is_garbled and text.contains("\u{fffd}") {
    fail calls.invalid("The door can't be read. Save the file as UTF-8.")
  }

  text
}
