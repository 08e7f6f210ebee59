// The person's own log, which the browser keeps as the file that was opened.
import storage
import ./rules/log_file { Mistake }
import ./rules/thinning { thin }
import ./station { NamedLog }

const storage_key = "own-log"

// What the browser has. `unkept` is a log that's open, and that the browser wouldn't take.
pub type Keeping = still_looking | nothing | kept | unkept | unreadable

pub var keeping = Keeping.still_looking
pub var current: NamedLog? = none

// Counting them makes each log a new record, even under the same name.
pub var openings = 0

// Why the last thing that was asked for wasn't done.
pub var complaint: Text? = none

pub fn dismiss_complaint() { @complaint = none }

// A file can be dropped from anywhere on the page, so this may be out of sight.
fn complain(text: Str) {
  @complaint = text
  Window.scroll_into_view("complaint")
}

pub fn open_first(files: [File]) {
  if files.first() is some(file) { take_turn(:open(file)) }
}

pub fn forget() { take_turn(:forget) }

task restore_at_start { take_turn(:restore) }

live other_tabs = storage.watch(storage_key, on.outside_change: take_turn(:restore))

type Job = open(File) | forget | restore

// One queue has them all, so that a slow job never undoes a later one.
action take_turn(job: Job) {
  queue if running

  match job {
    :open(file) => await open(file)
    :forget => await remove()
    :restore => await restore()
  }
}

fn open(file: File) {
  name = Files.name(file)
  bytes = await Files.read_bytes(file) else return complain("{name} couldn’t be read.")
  log = read(name, bytes) catch mistake {
    return complain("{name} wasn’t opened. {describe(mistake)}.")
  }

  // If this one can't be kept, a reload mustn't bring back the one that it replaced.
  is_kept = await Storage.set_file(storage_key, Files.from_bytes(name, "text/csv", bytes))
  if not is_kept { _ = await Storage.set_file(storage_key, none) }

  @keeping = if is_kept { :kept } else { :unkept }
  (@current, @complaint) = (log, none)
  @openings += 1
  station.show_record(:own)
}

fn remove() {
  is_removed = await Storage.set_file(storage_key, none)
  if not is_removed and @keeping != :unkept {
    return complain("This browser wouldn’t remove your log.")
  }

  station.show_record(:invented(1))
  (@current, @keeping, @complaint) = (none, :nothing, none)
}

fn restore() {
  stored = await Storage.get_file(storage_key)

  // This tab has the only copy of a log that couldn't be kept.
  if @keeping == :unkept { return }
  log = if stored is :found(file) { await read_kept(file) } else { none }
  @keeping = if stored is :missing { :nothing } else if log is none { :unreadable } else { :kept }
  if log != @current {
    @current = log
    @openings += 1
  }
}

fn read_kept(file: File) -> NamedLog? {
  bytes = try await Files.read_bytes(file)
  read(Files.name(file), bytes) catch _ { return none }
}

// A column that's ignored may be in any encoding.
fn read(name: Str, bytes: [u8]) -> NamedLog {
  NamedLog { name, entries: thin(log_file.read(bytes.utf8_lossy())) }
}

fn describe(mistake: Mistake) -> Text {
  column = mistake.column.map(wrong => ", column {wrong.name}") else ""
  "Line {mistake.line.with_commas()}{column}: {mistake.reason}"
}
