// How a pointer that goes round a dial draws, stretches or turns an arc.
import ./arc { Arc, SlotCount, shortest_way, step }

// A drag adds up how far the pointer has gone from its anchor. Two ends alone couldn't say which
// way round the person went.
pub type Drag { slots: SlotCount, anchor: Int, travel: Int, carried: Arc? }
  claim 0 <= @anchor < @slots
  claim if @carried is some(held) { held.slots == @slots }

// Starts a new arc at `slot`.
pub fn Drag.sweep(slot: Int, slots: SlotCount) -> Drag {
  require 0 <= slot < slots
  claim result.arc() == Arc { slots, first: slot, length: 1 }

  Drag { slots, anchor: slot, travel: 0, carried: none }
}

// Holding one end of an arc is the same as having just swept it from the other end.
pub fn Drag.by_first_end(held: Arc) -> Drag {
  claim result.arc() == held

  Drag { slots: held.slots, anchor: held.last(), travel: 1 - held.length, carried: none }
}

pub fn Drag.by_last_end(held: Arc) -> Drag {
  claim result.arc() == held

  Drag { slots: held.slots, anchor: held.first, travel: held.length - 1, carried: none }
}

// Picks up a whole arc at `slot`, to turn it.
pub fn Drag.carry(held: Arc, slot: Int) -> Drag {
  require 0 <= slot < held.slots
  claim result.arc() == held

  Drag { slots: held.slots, anchor: slot, travel: 0, carried: held }
}

fn Drag.pointer(self) -> Int { step(@anchor, @travel, @slots) }

pub fn Drag.move_to(edit self, slot: Int) {
  require 0 <= slot < @slots
  claim @pointer() == slot

  @travel += shortest_way(@pointer(), slot, @slots)
}

pub fn Drag.arc(self) -> Arc {
  claim result.slots == @slots

  if @carried is some(held) { return held.turned(@travel) }
  length = min(@travel.abs() + 1, @slots)
  first = if @travel >= 0 { @anchor } else { step(@anchor, 1 - length, @slots) }
  Arc { slots: @slots, first, length }
}
