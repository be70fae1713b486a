// Reads the CSV file that the door system writes.
import calls { CallError }
import csv
import time
import unicode
import zone { Zone }
import ../share/loans { minute_of }
import ./time_limits

const most_rows = 5000
const longest_door = 100
const clock_bytes = ascii_set("0123456789:.")

pub data Row { badge: Int, at: Moment, door: Text }

// `skipped` counts the rows whose badges aren't in stock.
pub data DoorFile { rows: List<Row> = [], skipped: Int = 0 }

// Where each cell is in a row.
data Columns { badge: Int, time: Int, door: Int }

// `number` counts blank lines too.
data Line { number: Int, text: Text }

// `device_zone` is none if it isn't known.
pub fn read(bytes: [u8], stock: Set<Int>, device_zone: Zone?, now: Moment) -> DoorFile {
  claim if succeeds {
    every row in result.rows { is_timely(row.at, now) }
  }

  claim if succeeds {
    result.rows.size + result.skipped == lines_under_header(bytes)
  }

  // Odd bytes in a cell that's ignored mustn't refuse the file.
  (lines, is_garbled) = (filled_lines(bytes), bytes.utf8() is none)
  header = lines.first() else fail calls.invalid("That file is empty.")
  names = header.cells().map(name => name.lower_ascii())
  columns = Columns {
    badge: column(header, names, "badge"),
    time: column(header, names, "time"),
    door: column(header, names, "door"),
  }

  var file = DoorFile {}
  for done, line in lines[1..] {
    invariant file.rows.size + file.skipped == done

    if done == most_rows {
      fail line.bad("A file can have up to {most_rows.with_commas()} rows.")
    }

    // Its cells may be in the wrong columns, so its badge can't be trusted either.
    cells = line.cells()
    if cells.size > names.size {
      fail line.bad(
        "It has {cells.size} cells, but the header has {names.size}. A cell with a comma in it needs quotes."
      )
    }

    if cell(cells, columns.badge).parse_digits(10) is some(badge) and stock.has(badge) {
      row = Row {
        badge,
        at: time_limits.checked(read_time(cell(cells, columns.time), device_zone), now),
        door: read_door(cell(cells, columns.door), is_garbled),
      } catch refusal {
        fail line.bad(refusal.message)
      }

      file.rows.push(row)
    } else {
      file.skipped += 1
    }
  }

  file
}

pub spec fn is_timely(at: Moment, now: Moment) -> Bool {
  at <= now and minute_of(now) - at <= 24h * 180
}

pub spec fn lines_under_header(bytes: [u8]) -> Int { filled_lines(bytes).size - 1 }

// The lines that aren't blank. They all end in LF or CR LF, or else all in CR, as on an old Mac.
fn filled_lines(bytes: [u8]) -> List<Line> {
  whole = bytes.utf8_lossy().replace("\r\r\n", "\n").replace("\r\n", "\n")
  unmarked = whole.strip_prefix("\u{feff}") else whole
  text = unmarked.strip_suffix("\r") else unmarked
  ending: u8 = if text.cut('\n').0.has('\r') { '\r' } else { '\n' }
  var lines = List<Line>(), number = 0
  for line in text.split(ending) {
    number += 1
    if not unicode.trim(line).is_empty() { lines.push(Line { number, text: line }) }
  }

  lines
}

fn Line.bad(self, why: Str) -> CallError { calls.invalid("Line {@number}: {why}") }

// Each line is read by itself, so that no quote can hide the lines after it.
fn Line.cells(self) -> List<Text> {
  // An editor shows the other kind of line ending as a break too.
  unbroken = @text.cut('\r').0.cut('\n').0
  leniency = csv.Leniency { quotes: :allow_stray, trim_around_quotes: true }
  rows = csv.rows(csv.repair(unbroken, ',', leniency), ',') catch error {
    fail @not_csv(error.kind)
  }

  if unbroken.size < @text.size { fail @not_csv(:bare_cr) }
  rows.flat_map(row => row.map(it => Text(unicode.trim(it))))
}

fn Line.not_csv(self, kind: csv.ErrorKind) -> CallError {
  @bad("That isn't valid CSV: {kind.message()}.")
}

// A row that's too short has blanks at its end.
fn cell(cells: [Text], position: Int) -> Str { cells.get(position) else "" }

fn column(header: Line, names: [Text], name: Str) -> Int {
  if names.count(it => it == name) > 1 {
    fail header.bad("The header has more than one {name} column.")
  }

  names.find(name) else fail header.bad("The header has no {name} column.")
}

fn read_time(text: Str, device_zone: Zone?) -> Moment {
  written = parse_time(text)
    else fail calls.invalid("The time has to be a real one, written like 2027-03-01 09:05.")
  if written.moment() is some(at) { return at }
  why = match device_zone.map(it => written.moment_in(it)) {
    some(:unique(at)) => return at
    some(:ambiguous(_, _)) => "The clocks showed that time twice"
    some(:skipped(_, _)) => "The clocks never showed that time"
    none => "This device's time zone isn't known"
  }

  fail calls.invalid("{why}, so the time needs a Z or an offset.")
}

// ISO 8601 has other forms too, and would take a date alone for its midnight.
fn parse_time(text: Str) -> zone.ParsedTime? {
  if text.size < 16 or text.has('[') { return none }
  _ = try time.Date.parse(text.bytes[..10])
  _ = try time.TimeOfDay.parse(text.bytes[11..text.bytes.skip(11, clock_bytes)])
  zone.parse_iso8601(text)
}

fn read_door(text: Str, is_garbled: Bool) -> Text {
  if not (1 <= text.char_count() <= longest_door) {
    fail calls.invalid("A door has to have 1 to {longest_door} characters.")
  }

  if is_garbled and text.contains("\u{fffd}") {
    fail calls.invalid("The door can't be read. Save the file as UTF-8.")
  }

  text
}
