// The page's state: the record, and what the person has chosen to look at.
import router
import ./invent/logger
import ./link { Look, RecordNumber, Source }
import ./own_log
import ./rules/entries { Entry }
import ./rules/events
import ./rules/lens { Lens }
import ./rules/log_file
import ./rules/readings { read_hours }
import ./rules/selection { Selection }
import ./rules/spans { extent_of }
import ./rules/storms { find_storms }
import ./views/grip { Grip }
import ./views/shapes { Point }

// The address is the only place where the choices are kept.
live look = link.read(name => router.query(name))

// A record's lines, with the name of the file that they came from or would be saved as.
pub data NamedLog { name: Text, entries: List<Entry> }

pub type Record = invented(RecordNumber) | own(opening: Int)

pub live is_log_missing = @look.record == :own and own_log.current is none

pub live record: Record = match @look.record {
  :invented(number) => :invented(number)
  :own => if @is_log_missing { :invented(1) } else { :own(own_log.openings) }
}

pub live is_own = @record is :own(_)
pub live lens = @look.lens
live settled = @look.selection

// A drag only lies over the settled selection until it's let go, so canceling it undoes it.
pub var held: Grip? = none

pub live log = if @record is :invented(number) {
  NamedLog { name: "invented-garden-{number}.csv", entries: logger.invent_log(number) }
} else {
  own_log.current else panic("there's no log to show")
}

pub live readings = read_hours(@log.entries, start: if @is_own { :running } else { :at_zero })
pub live extent = extent_of(@readings)
pub live has_airfield = @log.entries.all(entry => entry.airfield is not none)

pub fn can_show(chosen: Lens) -> Bool { @has_airfield or not chosen.needs_airfield() }

pub live selection = if @held is some(grip) {
  @settled.with_arc(grip.dial, grip.arc())
} else {
  @settled
}

pub live storms = find_storms(@readings)
pub live selected_storms = events.storm_events(@readings, @storms, @selection)

fn go_to(next: Look, step_name: Str = "") {
  @held = none
  if next != @look { router.step(link.write(next), name: step_name) }
}

pub fn show(chosen_lens: Lens, chosen: Selection) {
  go_to(Look { ..@look, lens: chosen_lens, selection: chosen })
}

pub fn choose_lens(chosen: Lens) { show(chosen, @settled) }
pub fn select(chosen: Selection) { show(@lens, chosen) }

// A run of key presses makes one step for Back to undo.
pub fn adjust(chosen: Selection) {
  go_to(Look { ..@look, selection: chosen }, step_name: "keys")
}

pub fn show_record(source: Source) { go_to(Look { ..@look, record: source }) }

pub fn invent_another() {
  next = if @record is :invented(number) { RecordNumber.of(number + 1) } else { none }
  show_record(:invented(next else 1))
}

pub fn save_log() {
  Files.download(Files.from_bytes(@log.name, "text/csv", log_file.write(@log.entries)))
}

// There's one drag at a time, so a second finger is ignored.
pub fn grab(grip: Grip) {
  if @held is none { @held = grip }
}

pub fn drag_to(pointer: Int, place: Point) {
  if edit @held is some(grip) and grip.pointer == pointer { grip.move_to(place) }
}

fn is_held_by(pointer: Int) -> Bool { @held?.pointer == pointer }

pub fn release(pointer: Int) {
  if is_held_by(pointer) { select(@selection) }
}

pub fn lose_pointer(pointer: Int) {
  if is_held_by(pointer) { cancel_drag() }
}

pub fn cancel_drag() { @held = none }

// A button that's let go in another window may never be reported.
task cancel_drag_on_blur {
  loop {
    await Window.wait_for(["blur"])
    cancel_drag()
  }
}
