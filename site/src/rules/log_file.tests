import ../invent/logger
import ./average { Angle }
import ./readings { read_hours, read_log }
import ./thinning { thin }

pub const header = "time,direction,speed,temperature,sunlight,counter"

pub const garden = """
  time,direction,speed,temperature,sunlight,counter
  2019-12-31 21:00,350,10,1.0,0,5000
  2019-12-31 22:00,350,12,0.5,0,5003
  2019-12-31 23:00,360,9.5,-0.25,0,5007
  2020-01-01 00:00,10,11,-0.4,0,3
  2020-01-01 03:00,20,8,-1.0,0,5
  2020-01-01 11:00,200,2.4,6.0,450,5
  2020-01-01 12:00,,0,7.5,500,5
  2020-01-01 13:00,90,2.5,5.0,420,6
  """

pub const often = """
  time,direction,speed,temperature,sunlight,counter
  2023-06-01 09:40,200,6,14.0,300,40
  2023-06-01 09:50,210,7,14.5,350,40
  2023-06-01 10:00,80,12,14.0,100,41
  2023-06-01 10:30,120,14,13.0,50,44
  2023-06-01 10:50,90,16,12.0,50,46
  2023-06-01 11:10,,1,13.0,600,47
  2023-06-01 11:59,100,8,13.5,200,47
  2023-06-01 14:20,250,9,16.0,500,49
  2023-06-01 14:50,260,5,16.5,550,49
  2023-06-01 15:00,270,4,17.0,600,49
  2023-06-01 15:30,,2,19.0,700,49
  """

// Ten days of outage, in which 50 mm fell.
pub const gap_log = """
  time,direction,speed,temperature,sunlight,counter
  2023-06-10 22:00,90,10,15,0,0
  2023-06-10 23:00,90,10,15,0,0
  2023-06-21 00:00,90,10,15,0,250
  """

// The garden's log with its columns reversed, a note, CRLF and a byte order mark.
pub fn awkward_garden() -> Text {
  var text = "\u{feff}"
  for i, line in garden.lines() {
    note = if i == 0 { "note" } else { `"wet, cold"` }
    text.add("{line.split(',').list().reversed().join(",")},{note}\r\n")
  }

  text
}

// A line an hour for each note, with a tip in every hour but the first.
pub fn with_notes(notes: [Str]) -> Text {
  var text = "{header},notes\n"
  for hour, note in notes {
    text.add("2023-06-01 {hour.zero_pad(2)}:00,90,10,15,0,{hour},{note}\n")
  }

  text
}

// Changes to those logs, each with the line and the column at which it's refused.
pub fn spoilt_logs() -> List<(Text, Int, Column?)> {
  [
    (garden.replace("31 23:00", "31 22:00"), 4, :time),
    (garden.replace("12-31 21:00", "02-29 21:00"), 2, :time),
    (garden.replace(",90,", ",,"), 9, :direction),
    (garden.replace("5003", "-1"), 3, :counter),
    (garden.replace("counter", "rain"), 1, :counter),
    (often.replace("10:30", "10:00"), 5, :time),
    (often.replace("10:30", "10:60"), 5, :time),
    (often.replace("10:30", "10:30:00"), 5, :time),
    (often.replace("10:50", "10:20"), 6, :time),
    (often.replace(",120,14,", ",120,501,"), 5, :speed),
    (often.replace(",80,", ",,"), 4, :direction),
    (with_notes([`"heavy`, "", "", `hail 1"`, ""]), 2, none),
    (with_notes(["rain", `"`, `"`, `"`, `"`]), 3, none),
    ("", 1, none),
    ("{header}\n", 1, none),
  ]
}

// The line and any column at which a file is refused.
fn outcome(text: Str) -> Text {
  _ = read(text) catch mistake { return "{mistake.line} {mistake.column?.name else "-"}" }
  "opens"
}

test "a log's numbers are rounded, and 360° is north" {
  log = read(garden)
  expect log.map(entry => entry.hour - calendar.start_of_year(2020))
    == [-3, -2, -1, 0, 3, 11, 12, 13]
  expect log[2] == Entry { hour: log[2].hour, vane: 0, speed: 10, temperature: -3, counter: 5007 }
  expect log[7]
    == Entry { hour: log[7].hour, vane: 90, speed: 3, temperature: 50, sunlight: 420, counter: 6 }
}

test "the order of the columns, other columns, spaces, quotes and blank lines change nothing" {
  expect read(awkward_garden()) == read(garden)
  expect read("\n \n{garden.replace(",", " ,\t").replace("\n", " \n\n  \r\n ")}\n\n")
    == read(garden)
  in_quotes = garden.lines().map(line => ` "` + line.replace(",", `" , " `) + `" `).join("\n")
  expect read("\u{feff}{in_quotes}") == read(garden)
    and read("\u{feff}{in_quotes.trim()}") == read(garden)
  expect read(garden.lines().map(line => `,,5" gauge,` + line).join("\n")) == read(garden)
}

test "a file with a mistake is refused at its line and column" {
  for (text, line, column) in spoilt_logs() {
    expect outcome(text) == "{line} {column?.name else "-"}"
  }
}

fn outcome_of_cells(after_time: Str) -> Text {
  outcome("{header},airfield_speed,airfield_temperature\n2020-01-01 00:00,{after_time}")
}

test outcome_of_cells {
  "360.4,500.4,90.04,2000.4,9999999,500.4,90.04" => "opens"
  "-0.4,-0.4,-90.04,-0.4,0,-0.4,-90.04"          => "opens"
  ",2.49,0,0,0,9,0"                              => "opens"
  ",2.5,0,0,0,0,0"                               => "2 direction"
  "N,0,0,0,0,0,0"                                => "2 direction"
  "360.5,0,0,0,0,0,0"                            => "2 direction"
  "-0.5,0,0,0,0,0,0"                             => "2 direction"
  ",,0,0,0,0,0"                                  => "2 speed"
  "0,500.5,0,0,0,0,0"                            => "2 speed"
  "0,-0.5,0,0,0,0,0"                             => "2 speed"
  "0,0,90.05,0,0,0,0"                            => "2 temperature"
  "0,0,-90.05,0,0,0,0"                           => "2 temperature"
  "0,0,0,2000.5,0,0,0"                           => "2 sunlight"
  "0,0,0,-0.5,0,0,0"                             => "2 sunlight"
  "0,0,0,0,10000000,0,0"                         => "2 counter"
  "0,0,0,0,5.0,0,0"                              => "2 counter"
  "0,0,0,0,0,501,0"                              => "2 airfield_speed"
  "0,0,0,0,0,,"                                  => "2 airfield_speed"
  "0,0,0,0,0,0,91"                               => "2 airfield_temperature"
  "0,0,0,0"                                      => "2 counter"
  "0,0,0,0,0,0,0,0"                              => "2 -"
}

test "a header names each column once, and both of the airfield's or neither" {
  expect outcome("\n{header},speed") == "2 speed"
  expect outcome("{header},airfield_speed") == "1 airfield_temperature"
  expect outcome("airfield_temperature,{header}") == "1 airfield_speed"
}

test "the first mistake is the highest in the file, and then the furthest left" {
  expect outcome(garden.replace("0.5,0,5003", "x,0,x") + "\n\"") == "3 temperature"
  expect outcome(awkward_garden().replace("5003,0,0.5", "x,0,x")) == "3 counter"
  expect outcome("{header},note\n\n2020-01-01 00:00,,0,0,0,0,\"one line\"\n \nx,,0,0,0,0,")
    == "5 time"
  expect outcome(garden.replace("5003", "\"5003")) == "3 -"
}

fn mistake_in(text: Str) -> Mistake? {
  _ = read(text) catch mistake { return mistake }
  none
}

test "a quoted cell that doesn't close on its own line is refused there, whatever follows it" {
  ending = each("\n", "\r\n", "\r")
  for (text, line) in [
    (with_notes([`"heavy`, "", "", `hail 1"`, ""]), 2),
    (with_notes([`"heavy`, "", "", `"hail"`, ""]), 2),
    (with_notes([` "heavy`, "", ""]), 2),
    (with_notes([`"heavy`, "one,too many", `hail 1"`]), 2),
    (with_notes(["", "\"two\nlines\"", ""]), 3),
    (with_notes(["", "", `"cut short`]).trim(), 4),
    (with_notes(["", `hail 1"`, ""]).replace("notes", `"notes`), 1),
    ("{garden}\n\n\"\n\"\n", 11),
  ] {
    expect mistake_in(text.replace("\n", ending))
      == Mistake { line, reason: "a quoted cell must close on the line where it opens" }
  }
}

table Scrap | text: Str {
  quote     | `"`
  quoted    | `"wet, cold"`
  word      | "hail"
  space     | " "
  comma     | ","
}

type Note = List<Scrap> where it.size <= 3
type Notes = List<Note> where 1 <= it.size <= 8

test "no line hides another: a file opens with every line, or is refused as its first bad one is" (
  notes: Notes,
) {
  ending = each("\n", "\r\n", "\r")
  written = notes.map(note => note.map(scrap => Text(scrap.text)).join(""))
  lines = with_notes(written.map(note => note[..])).lines().map(line => "{line}{ending}")
  for at in 1..lines.size {
    alone = mistake_in(lines[0] + lines[at]) else continue
    expect mistake_in(lines.join("")) == Mistake { ..alone, line: at + 1 }
    return
  }

  expect read(lines.join("")).map(entry => entry.counter) == List.filled_by(notes.size, at => at)
}

test "ten calendar years are allowed, however little there is of an eleventh" {
  begun = "{header}\n2011-12-31 23:00,,0,0,0,0\n2020-12-31 23:00,,0,0,0,0\n"
  expect outcome("{begun}2020-12-31 23:59,,0,0,0,0") == "opens"
  expect outcome(begun) == "opens" and outcome("{begun}2021-01-01 00:00,,0,0,0,0") == "4 time"
}

test "a damaged file is refused, or else gives a log that can be read" (
  at: u16,
  cut: u8,
  patch: Text,
) {
  from = Int(at) % garden.size
  text = "{garden[..from]}{patch}{garden[min(from + Int(cut) % 4, garden.size)..]}"
  log = read(text) catch mistake {
    expect 1 <= mistake.line <= text.bytes.count(byte => byte is '\n' | '\r') + 1
    return
  }

  expect read_log(log, start: :running).size == log.size
}

type Speed = Int where 0 <= it <= 500
type Tenths = Int where -900 <= it <= 900
type Sunlight = Int where 0 <= it <= 2000
type Count = Int where 0 <= it <= 9_999_999
type Line = (u8, Angle, Speed, Tenths, Sunlight, Count, (Speed, Tenths))

test "any log is the same once it's been saved and opened, but for a calm's vane" (
  first: Line,
  rest: List<Line>,
  has_airfield: Bool,
) {
  var log = List<Entry>(), hour = 0
  for (gap, vane, speed, temperature, sunlight, counter, open) in [first] + rest {
    airfield = if has_airfield {
      some(Airfield { speed: open.0, temperature: open.1 })
    } else {
      none
    }

    log.push(Entry { hour: hour + gap, vane, speed, temperature, sunlight, counter, airfield })
    hour += Int(gap) + 1
  }

  opened = read(write(log))
  expect opened
    == log.map(entry => Entry { ..entry, vane: if entry.speed < 3 { 0 } else { entry.vane } })
  expect read_log(opened, start: :running) == read_log(log, start: :running)
}

test "a log with several lines an hour has the same readings once it's been saved and opened" (
  steps: List<(u8, u8)>,
) {
  var lines: List<Entry> = [Entry { hour: 0, counter: 2 }]
  for temperature, (gap, counter) in steps {
    time = lines[lines.size - 1].time() + 1 + Int(gap) % 90
    lines.push(Entry { hour: time / 60, minute: time % 60, temperature, counter: counter % 4 })
  }

  expect read(write(lines)) == lines
  shown = thin(lines)
  opened = thin(read(write(shown)))
  expect read_hours(opened, start: :running) == read_hours(shown, start: :running)
}

test "an invented record loses only its first hour's rain when it's saved and opened" {
  (seed, lost) = each((1, 0), (25, 3))
  log = logger.invent_log(seed)
  (shown, opened) = (read_log(log), read_log(read(write(log)), start: :running))
  expect opened[1..] == shown[1..] and (shown[0].tips, opened[0].tips) == (lost, 0)
  expect (opened[0] == shown[0]) == (lost == 0)
}
