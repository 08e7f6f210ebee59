// A log as a CSV file.
import csv
import ./calendar { Time, date_at }
import ./columns { Column }
import ./entries { Airfield, Entry }
import ./readings { calm_below }

pub const most_years = 10
pub const most_lines = 600_000

// `line` counts every line of the file from 1, even the blank ones.
pub data Mistake { line: Int, column: Column? = none, reason: Text }

// Where each column is in a row, from left to right. `width` counts the ignored ones too.
type Header { places: Map<Column, Int>, width: Int }
  claim @places.has(:time)

fn Header.has_airfield(self) -> Bool { @places.has(:airfield_speed) }

// A log has an airfield in all of its lines, or in none.
pub fn write(log: [Entry]) -> Text {
  has_airfield = log.all(entry => entry.airfield is not none)
  columns = Column.all.filter(column => has_airfield or not column.is_airfield())
  var file = csv.Writer.for_programs(',', line_ending: :lf)
  file.write_row(columns.map(column => Text(column.name)))
  for entry in log { file.write_row(columns.map(column => column.write(entry))) }

  file.take_text()
}

spec fn is_within_limits(entry: Entry) -> Bool {
  entry.speed <= 500
    and -900 <= entry.temperature <= 900
    and entry.sunlight <= 2000
    and entry.counter <= 9_999_999
    and if entry.airfield is some(open) {
      open.speed <= 500 and -900 <= open.temperature <= 900
    } else {
      true
    }
}

// Gives every line, or fails with the first mistake, going down the file and then along the line.
pub fn read(text: Str) -> List<Entry> fails Mistake {
  claim if succeeds { 0 < result.size <= 600_000 and result.all(is_within_limits) }
  claim if succeeds {
    every at in 1..result.size {
      result[at - 1].time() < result[at].time()
        and date_at(result[at].hour).year <= date_at(result[0].hour).year + 9
        and (result[at].airfield is none) == (result[0].airfield is none)
    }
  }

  strict =
    csv.repair(text, ',', leniency: csv.Leniency { quotes: :allow_bare, trim_around_quotes: true })
  var rows = csv.reader(strict, ','), log = List<Entry>()
  if not next_row(edit rows) { fail Mistake { line: 1, reason: "the file is empty" } }
  (header, header_line) = (read_header(rows.row, rows.line), rows.line)
  while next_row(edit rows) {
    invariant every entry in log { (entry.airfield is not none) == header.has_airfield() }

    if log.size == most_lines {
      fail Mistake {
        line: rows.line,
        reason: "a log may have up to {most_lines.with_commas()} lines of readings",
      }
    }

    log.push(read_line(rows.row, rows.line, header, log))
  }

  if log.is_empty() {
    fail Mistake { line: header_line, reason: "no readings follow the header" }
  }

  log
}

// A stray quote would swallow the lines below it, and can't be told from a note of several lines.
const open_quote = "a quoted cell must close on the line where it opens"

const line_breaks = ascii_set("\r\n")

fn has_line_break(row: [Text]) -> Bool {
  row.any(cell => cell.bytes.find_in(line_breaks) is not none)
}

// Moves to the next line that isn't blank, and returns false if there's none.
fn next_row(edit rows: csv.Reader) -> Bool {
  loop {
    has_row = rows.next() catch error {
      // An open quote may run on to another error some lines down. Telling that takes the part of
      // the row that was read till then, which the csv reader keeps but doesn't promise to. If it
      // stopped, the file would still be refused, but for the reader's reason. The test of a quoted
      // cell that doesn't close would then fail.
      is_open = error.kind == :unclosed_quote or has_line_break(rows.row)
      fail Mistake {
        line: rows.line,
        reason: if is_open { open_quote } else { "{error.kind.message()}" },
      }
    }

    if not has_row { return false }
    if has_line_break(rows.row) { fail Mistake { line: rows.line, reason: open_quote } }
    if not (rows.row is [only] and only.is_blank()) { return true }
  }
}

fn read_header(names: [Text], line: Int) -> Header {
  var places = Map<Column, Int>()
  for place, name in names {
    column = Column.from_name(name.trim()) else continue
    if places.has(column) {
      fail Mistake { line, column, reason: "the header names it twice" }
    }

    places[column] = place
  }

  has_airfield = places.any((column, _) => column.is_airfield())
  for column in Column.all {
    if places.has(column) { continue }
    if not column.is_airfield() {
      fail Mistake { line, column, reason: "the header doesn’t name it" }
    }

    if has_airfield {
      fail Mistake { line, column, reason: "the airfield needs both of its columns" }
    }
  }

  Header { places, width: names.size }
}

// Checks a line's cells from left to right, so that the first mistake is the one that's reported.
fn read_line(row: [Text], line: Int, header: Header, earlier: [Entry]) -> Entry {
  claim if succeeds {
    is_within_limits(result) and may_follow(result.time(), earlier)
  }

  claim if succeeds { (result.airfield is not none) == header.has_airfield() }

  check_width(row, line, header)
  var entry = Entry { hour: 0, airfield: if header.has_airfield() { Airfield {} } else { none } }
  for column, place in header.places {
    invariant _rest.has(:time) or may_follow(entry.time(), earlier)

    cell = Cell { line, column, text: row[place].trim() }
    value = match column {
      :time => cell.read_time(earlier)
      :direction => cell.read_direction(row[header.places[:speed]])
      else => cell.read()
    }

    column.store(value, edit entry)
  }

  entry
}

// After a cell that's been dropped or split, the rest would be read as the wrong columns.
fn check_width(row: [Text], line: Int, header: Header) {
  if row.size == header.width { return }
  fail Mistake {
    line,
    column: header.places.keys().first_where(column => header.places[column] >= row.size),
    reason: "the line has {row.size.with_noun("cell", "cells")}, and the header has {header.width}",
  }
}

type Cell { line: Int, column: Column, text: Str }

fn Cell.mistake(self, reason: Str) -> Mistake { Mistake { line: @line, column: @column, reason } }

fn Cell.read(self) -> Int {
  @column.read(@text) else fail @mistake("{quoted(@text)} isn’t {@column.holds()}")
}

fn quoted(cell: Str) -> Text {
  if cell.is_empty() { return "an empty cell" }
  start = cell.first_bytes(30)
  "“{start}{if start == cell { "" } else { "…" }}”"
}

// A calm may have no direction. A speed that can't be read is a mistake of its own, and not the
// direction's.
fn Cell.read_direction(self, speed_cell: Str) -> Int {
  if not @text.is_empty() { return @read() }
  if Column.speed.read(speed_cell.trim()) is some(speed) and speed >= calm_below {
    fail @mistake("it may only be empty in a calm, under {calm_below} km/h")
  }

  0
}

spec fn may_follow(time: Time, earlier: [Entry]) -> Bool {
  last = earlier.last() else return true
  last.time() < time and date_at(time / 60).year <= date_at(earlier[0].hour).year + 9
}

fn Cell.read_time(self, earlier: [Entry]) -> Time {
  claim if @column.read(@text) returns some(time) { succeeds == may_follow(time, earlier) }
  claim if succeeds { may_follow(result, earlier) }

  time: Time = @read()
  last = earlier.last() else return time
  if time <= last.time() { fail @mistake("it isn’t later than the line before") }
  first_year = date_at(earlier[0].hour).year
  if date_at(time / 60).year - first_year < most_years { return time }
  fail @mistake(
    "a log has to lie within {most_years} calendar years, and this one began in {first_year}"
  )
}
