// The page's state: the record, and what the person has chosen to look at.
import ./invent/logger
import ./rules/lens { Lens }
import ./rules/readings { read_log }
import ./rules/selection { Selection }
import ./views/grip { Grip }
import ./views/shapes { Point }

pub var lens = Lens.chance
var settled = Selection {}

// A drag only lies over the settled selection until it's let go, so canceling it undoes it.
pub var held: Grip? = none

pub live readings = read_log(logger.invent_log(1))

pub live selection = if @held is some(grip) {
  @settled.with_arc(grip.dial, grip.arc())
} else {
  @settled
}

pub fn choose_lens(chosen: Lens) { @lens = chosen }

pub fn select(chosen: Selection) {
  @held = none
  @settled = chosen
}

// There's one drag at a time, so a second finger is ignored.
pub fn grab(grip: Grip) {
  if @held is none { @held = grip }
}

pub fn drag_to(pointer: Int, place: Point) {
  if edit @held is some(grip) and grip.pointer == pointer { grip.move_to(place) }
}

fn is_held_by(pointer: Int) -> Bool { @held?.pointer == pointer }

pub fn release(pointer: Int) {
  if is_held_by(pointer) { select(@selection) }
}

pub fn lose_pointer(pointer: Int) {
  if is_held_by(pointer) { cancel_drag() }
}

pub fn cancel_drag() { @held = none }

// A button that's let go in another window may never be reported.
task cancel_drag_on_blur {
  loop {
    await Window.wait_for(["blur"])
    cancel_drag()
  }
}
