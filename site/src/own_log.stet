// The person's own log.
import ./rules/log_file { Mistake, NamedLog }
import ./station

pub var current: NamedLog? = none

// Counting them makes each log a new record, even under the same name.
pub var openings = 0

// Why the last thing that was asked for wasn't done.
pub var complaint: Text? = none

pub fn dismiss_complaint() { @complaint = none }

// A file can be dropped from anywhere on the page, so this may be out of sight.
fn complain(text: Str) {
  @complaint = text
  Window.scroll_into_view("complaint")
}

pub fn open_first(files: [File]) {
  if files.first() is some(file) { open(file) }
}

action open(file: File) {
  queue if running

  name = Files.name(file)
  bytes = await Files.read_bytes(file) else return complain("{name} couldn’t be read.")
  log = read(name, bytes) catch mistake {
    return complain("{name} wasn’t opened. {describe(mistake)}.")
  }

  (@current, @complaint) = (log, none)
  @openings += 1
  station.show_record(:own)
}

// A column that's ignored may be in any encoding.
fn read(name: Str, bytes: [u8]) -> NamedLog {
  NamedLog { name, entries: log_file.read(bytes.utf8_lossy()) }
}

fn describe(mistake: Mistake) -> Text {
  column = mistake.column.map(wrong => ", column {wrong.name}") else ""
  "Line {mistake.line.with_commas()}{column}: {mistake.reason}"
}
