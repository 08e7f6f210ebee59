import ../invent/logger
import ../testing/logs {
  airfield_header, awkward_new_year_log, header, new_year_log, spoilt_logs, with_notes,
}
import ./average { Angle }
import ./readings { read_hours }
import ./thinning { thin }

fn mistake_in(text: Str) -> Mistake? {
  _ = read(text) catch mistake { return mistake }
  none
}

// The line and any column at which a file is refused.
fn outcome(text: Str) -> Text {
  mistake = mistake_in(text) else return "opens"
  "{mistake.line} {mistake.column?.name else "-"}"
}

test "a log's numbers are rounded, and 360° is north" {
  log = read(new_year_log)
  expect log.map(entry => entry.hour - calendar.start_of_year(2020))
    == [-3, -2, -1, 0, 3, 11, 12, 13]
  expect log[2] == Entry { hour: log[2].hour, vane: 0, speed: 10, temperature: -3, counter: 5007 }
  expect log[7]
    == Entry { hour: log[7].hour, vane: 90, speed: 3, temperature: 50, sunlight: 420, counter: 6 }
}

test "the order of the columns, other columns, spaces, quotes and blank lines change nothing" {
  expect read(awkward_new_year_log()) == read(new_year_log)
  expect read("\n \n{new_year_log.replace(",", " ,\t").replace("\n", " \n\n  \r\n ")}\n\n")
    == read(new_year_log)
  in_quotes = new_year_log.lines().map(line => ` "` + line.replace(",", `" , " `) + `" `).join("\n")
  expect read("\u{feff}{in_quotes}") == read(new_year_log)
    and read("\u{feff}{in_quotes.trim()}") == read(new_year_log)
  expect read(new_year_log.lines().map(line => `,,5" gauge,` + line).join("\n"))
    == read(new_year_log)
}

test "a file with a mistake is refused at its line and column" {
  for (text, line, column) in spoilt_logs() {
    expect outcome(text) == "{line} {column?.name else "-"}"
  }
}

fn outcome_of_cells(after_time: Str) -> Text {
  outcome("{airfield_header}\n2020-01-01 00:00,{after_time}")
}

test outcome_of_cells {
  "360.4,500.4,90.04,2000.4,9999999,500.4,90.04" => "opens"
  "-0.4,-0.4,-90.04,-0.4,0,-0.4,-90.04"          => "opens"
  ",2.49,0,0,0,9,0"                              => "opens"
  ",2.5,0,0,0,0,0"                               => "2 direction"
  "N,0,0,0,0,0,0"                                => "2 direction"
  "360.5,0,0,0,0,0,0"                            => "2 direction"
  "-0.5,0,0,0,0,0,0"                             => "2 direction"
  ",,0,0,0,0,0"                                  => "2 speed"
  "0,500.5,0,0,0,0,0"                            => "2 speed"
  "0,-0.5,0,0,0,0,0"                             => "2 speed"
  "0,0,90.05,0,0,0,0"                            => "2 temperature"
  "0,0,-90.05,0,0,0,0"                           => "2 temperature"
  "0,0,0,2000.5,0,0,0"                           => "2 sunlight"
  "0,0,0,-0.5,0,0,0"                             => "2 sunlight"
  "0,0,0,0,10000000,0,0"                         => "2 counter"
  "0,0,0,0,5.0,0,0"                              => "2 counter"
  "0,0,0,0,0,501,0"                              => "2 airfield_speed"
  "0,0,0,0,0,,"                                  => "2 airfield_speed"
  "0,0,0,0,0,0,91"                               => "2 airfield_temperature"
  "0,0,0,0"                                      => "2 counter"
  "0,0,0,0,0,0,0,0"                              => "2 -"
}

test "a header names each column once, and both of the airfield's or neither" {
  expect outcome("\n{header},speed") == "2 speed"
  expect outcome("{header},airfield_speed") == "1 airfield_temperature"
  expect outcome("airfield_temperature,{header}") == "1 airfield_speed"
}

test "the first mistake is the highest in the file, and then the furthest left" {
  expect outcome(new_year_log.replace("0.5,0,5003", "x,0,x") + "\n\"") == "3 temperature"
  expect outcome(awkward_new_year_log().replace("5003,0,0.5", "x,0,x")) == "3 counter"
  expect outcome("{header},note\n\n2020-01-01 00:00,,0,0,0,0,\"one line\"\n \nx,,0,0,0,0,")
    == "5 time"
  expect outcome(new_year_log.replace("5003", "\"5003")) == "3 -"
}

test "a quoted cell that doesn't close on its own line is refused there, whatever follows it" {
  ending = each("\n", "\r\n", "\r")
  for (text, line) in [
    (with_notes([`"heavy`, "", "", `hail 1"`, ""]), 2),
    (with_notes([`"heavy`, "", "", `"hail"`, ""]), 2),
    (with_notes([` "heavy`, "", ""]), 2),
    (with_notes([`"heavy`, "one,too many", `hail 1"`]), 2),
    (with_notes(["", "\"two\nlines\"", ""]), 3),
    (with_notes(["", "", `"cut short`]).trim(), 4),
    (with_notes(["", `hail 1"`, ""]).replace("notes", `"notes`), 1),
    ("{new_year_log}\n\n\"\n\"\n", 11),
  ] {
    expect mistake_in(text.replace("\n", ending))
      == Mistake { line, reason: "a quoted cell must close on the line where it opens" }
  }
}

table Scrap | text: Str {
  quote     | `"`
  quoted    | `"wet, cold"`
  word      | "hail"
  space     | " "
  comma     | ","
}

type Note = List<Scrap> where it.size <= 3
type Notes = List<Note> where 1 <= it.size <= 8

test "no line hides another: a file opens with every line, or is refused as its first bad one is" (
  notes: Notes,
) {
  ending = each("\n", "\r\n", "\r")
  written = notes.map(note => note.map(scrap => Text(scrap.text)).join(""))
  lines = with_notes(written.map(note => note[..])).lines().map(line => "{line}{ending}")
  for at in 1..lines.size {
    alone = mistake_in(lines[0] + lines[at]) else continue
    expect mistake_in(lines.join("")) == Mistake { ..alone, line: at + 1 }
    return
  }

  expect read(lines.join("")).map(entry => entry.counter) == List.filled_by(notes.size, at => at)
}

test "ten calendar years are allowed, however little there is of an eleventh" {
  begun = "{header}\n2011-12-31 23:00,,0,0,0,0\n2020-12-31 23:00,,0,0,0,0\n"
  expect outcome("{begun}2020-12-31 23:59,,0,0,0,0") == "opens"
  expect outcome(begun) == "opens" and outcome("{begun}2021-01-01 00:00,,0,0,0,0") == "4 time"
}

test "a damaged file is refused, or else gives a log that can be read" (
  at: u16,
  cut: u8,
  patch: Text,
) {
  from = Int(at) % new_year_log.size
  text =
    "{new_year_log[..from]}{patch}{new_year_log[min(from + Int(cut) % 4, new_year_log.size)..]}"
  log = read(text) catch mistake {
    expect 1 <= mistake.line <= text.bytes.count(byte => byte is '\n' | '\r') + 1
    return
  }

  expect read_hours(log, start: :running).size == Set.of(log.map(entry => entry.hour)).size
}

type Speed = Int where 0 <= it <= 500
type Tenths = Int where -900 <= it <= 900
type Sunlight = Int where 0 <= it <= 2000
type Count = Int where 0 <= it <= 9_999_999
type Line = (u8, Angle, Speed, Tenths, Sunlight, Count, (Speed, Tenths))

test "any log is the same once it's been saved and opened, but for a calm's vane" (
  first: Line,
  rest: List<Line>,
  has_airfield: Bool,
) {
  var log = List<Entry>(), hour = 0
  for (gap, vane, speed, temperature, sunlight, counter, open) in [first] + rest {
    airfield = if has_airfield {
      some(Airfield { speed: open.0, temperature: open.1 })
    } else {
      none
    }

    log.push(Entry { hour: hour + gap, vane, speed, temperature, sunlight, counter, airfield })
    hour += Int(gap) + 1
  }

  opened = read(write(log))
  expect opened
    == log.map(entry => Entry { ..entry, vane: if entry.speed < 3 { 0 } else { entry.vane } })
  expect read_hours(opened, start: :running) == read_hours(log, start: :running)
}

test "a log with several lines an hour has the same readings once it's been saved and opened" (
  steps: List<(u8, u8)>,
) {
  var lines: List<Entry> = [Entry { hour: 0, counter: 2 }]
  for temperature, (gap, counter) in steps {
    time = lines[lines.size - 1].time() + 1 + Int(gap) % 90
    lines.push(Entry { hour: time / 60, minute: time % 60, temperature, counter: counter % 4 })
  }

  expect read(write(lines)) == lines
  shown = thin(lines)
  opened = thin(read(write(shown)))
  expect read_hours(opened, start: :running) == read_hours(shown, start: :running)
}

test "an invented record loses only its first hour's rain when it's saved and opened" {
  (seed, lost) = each((1, 0), (25, 3))
  log = logger.invent_log(seed)
  (shown, opened) = (read_hours(log), read_hours(read(write(log)), start: :running))
  expect opened[1..] == shown[1..] and (shown[0].tips, opened[0].tips) == (lost, 0)
  expect (opened[0] == shown[0]) == (lost == 0)
}
