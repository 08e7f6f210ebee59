// Sample logs, and how tests write others. Nothing here uses the page's own way to write a file.
import time { Date }
import ../rules/columns { Column }
import ../rules/entries { Entry }
import ../rules/readings { Reading, read_hours }

pub const header = "time,direction,speed,temperature,sunlight,counter"
pub const airfield_header = "{header},airfield_speed,airfield_temperature"

const first_of_june = Date { year: 2023, month: 6, day: 1 }

// A line with these cells after its time, which is counted from the midnight that begins `from`.
pub fn line_at(hour: Int, cells: Str, minute: Int = 0, from: Date = first_of_june) -> Text {
  date = from.plus_days(hour / 24) else panic("the log is too long")
  "{date} {(hour % 24).zero_pad(2)}:{minute.zero_pad(2)},{cells}"
}

pub fn log_of(lines: [Text], columns: Str = header) -> Text { "{columns}\n{lines.join("\n")}\n" }

// A log whose lines are evenly spaced. `cells` is given each line's position, counting from 0.
pub fn regular_log(
  count: Size,
  cells: fn(Int) -> Text,
  minutes_apart: Int = 60,
  from: Date = first_of_june,
  columns: Str = header,
) -> Text {
  lines = List.filled_by(count, at => {
    minutes = at * minutes_apart
    line_at(minutes / 60, cells(at), minute: minutes % 60, from: from)
  })

  log_of(lines, columns: columns)
}

// Reads a log that has these hours and counter values.
pub fn counted(counters: [(Size, Size)]) -> List<Reading> {
  read_hours(counters.map(((hour, counter)) => Entry { hour, counter }))
}

// Eight hours over New Year, with a running counter, a reset, two outages and two calms.
pub const new_year_log = """
  time,direction,speed,temperature,sunlight,counter
  2019-12-31 21:00,350,10,1.0,0,5000
  2019-12-31 22:00,350,12,0.5,0,5003
  2019-12-31 23:00,360,9.5,-0.25,0,5007
  2020-01-01 00:00,10,11,-0.4,0,3
  2020-01-01 03:00,20,8,-1.0,0,5
  2020-01-01 11:00,200,2.4,6.0,450,5
  2020-01-01 12:00,,0,7.5,500,5
  2020-01-01 13:00,90,2.5,5.0,420,6
  """

// What the page shows for it, under the name garden.csv and with no arcs.
pub const new_year_heading = "Hourly readings from garden.csv, 31 Dec 2019 to 1 Jan 2020"
pub const new_year_figures: List<Text> = ["8", "–", "2.2 mm", "7.0 km/h", "2.3 °C", "2"]

// Several lines an hour, whose last lines show all of the rain.
pub const frequent_log = """
  time,direction,speed,temperature,sunlight,counter
  2023-06-01 09:40,200,6,14.0,300,40
  2023-06-01 09:50,210,7,14.5,350,40
  2023-06-01 10:00,80,12,14.0,100,41
  2023-06-01 10:30,120,14,13.0,50,44
  2023-06-01 10:50,90,16,12.0,50,46
  2023-06-01 11:10,,1,13.0,600,47
  2023-06-01 11:59,100,8,13.5,200,47
  2023-06-01 14:20,250,9,16.0,500,49
  2023-06-01 14:50,260,5,16.5,550,49
  2023-06-01 15:00,270,4,17.0,600,49
  2023-06-01 15:30,,2,19.0,700,49
  """

// Ten days of outage, in which 50 mm fell.
pub const gap_log = """
  time,direction,speed,temperature,sunlight,counter
  2023-06-10 22:00,90,10,15,0,0
  2023-06-10 23:00,90,10,15,0,0
  2023-06-21 00:00,90,10,15,0,250
  """

// Two hours in which the counter rises by three tips.
pub fn two_hour_log(first_counter: Int) -> Text {
  log_of([line_at(9, "90,10,15,0,{first_counter}"), line_at(10, "90,10,15,0,{first_counter + 3}")])
}

// The New Year log with its columns reversed, a note, CRLF and a byte order mark.
pub fn awkward_new_year_log() -> Text {
  var text = "\u{feff}"
  for i, line in new_year_log.lines() {
    note = if i == 0 { "note" } else { `"wet, cold"` }
    text.add("{line.split(',').list().reversed().join(",")},{note}\r\n")
  }

  text
}

// A line an hour for each note, with a tip in every hour but the first.
pub fn with_notes(notes: [Str]) -> Text {
  regular_log(notes.size, hour => "90,10,15,0,{hour},{notes[hour]}", columns: "{header},notes")
}

// Changes to those logs, each with the line and the column at which it's refused.
pub fn spoilt_logs() -> List<(Text, Int, Column?)> {
  [
    (new_year_log.replace("31 23:00", "31 22:00"), 4, :time),
    (new_year_log.replace("12-31 21:00", "02-29 21:00"), 2, :time),
    (new_year_log.replace(",90,", ",,"), 9, :direction),
    (new_year_log.replace("5003", "-1"), 3, :counter),
    (new_year_log.replace("counter", "rain"), 1, :counter),
    (frequent_log.replace("10:30", "10:00"), 5, :time),
    (frequent_log.replace("10:30", "10:60"), 5, :time),
    (frequent_log.replace("10:30", "10:30:00"), 5, :time),
    (frequent_log.replace("10:50", "10:20"), 6, :time),
    (frequent_log.replace(",120,14,", ",120,501,"), 5, :speed),
    (frequent_log.replace(",80,", ",,"), 4, :direction),
    (with_notes([`"heavy`, "", "", `hail 1"`, ""]), 2, none),
    (with_notes(["rain", `"`, `"`, `"`, `"`]), 3, none),
    ("", 1, none),
    ("{header}\n", 1, none),
  ]
}
