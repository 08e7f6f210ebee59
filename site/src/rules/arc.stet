// Arcs of a circle that's cut into equal slots, which are numbered clockwise from the top. North,
// midnight and New Year are all at the top, and nothing here treats that place specially.

pub type SlotCount = Int where 2 <= it <= 360

// An arc is a start and a length, since two ends couldn't tell one slot from the whole circle.
pub data Arc { slots: SlotCount, first: Int, length: Int }
  where 0 <= first < slots and 1 <= length <= slots

// The slot that's reached by going clockwise from `slot`, or the other way if `steps` is negative.
pub fn step(slot: Int, steps: Int, slots: SlotCount) -> Int { (slot + steps).floor_mod(slots) }

// The steps from one slot to another by the shorter way round, where clockwise is positive.
pub fn shortest_way(from: Int, to: Int, slots: SlotCount) -> Int {
  require 0 <= from < slots, 0 <= to < slots
  claim step(from, result, slots) == to
  claim 2 * result.abs() <= slots

  steps = to - from
  if 2 * steps > slots { steps - slots } else if 2 * steps < -slots { steps + slots } else { steps }
}

// The arc that runs clockwise from `first` to `last`, and includes both.
pub fn Arc.between(first: Int, last: Int, slots: SlotCount) -> Arc {
  require 0 <= first < slots, 0 <= last < slots
  claim result.slots == slots and result.first == first and result.last() == last

  Arc {
    slots,
    first,
    length: if first <= last { last - first + 1 } else { last + slots - first + 1 },
  }
}

pub fn Arc.last(self) -> Int { step(@first, @length - 1, @slots) }

pub fn Arc.is_whole(self) -> Bool { @length == @slots }

pub fn Arc.has(self, slot: Int) -> Bool {
  require 0 <= slot < @slots

  // An arc has just the slots that are met on a clockwise walk along it.
  claim every steps in 0..@slots {
    if step(@first, steps, @slots) == slot { result == (steps < @length) }
  }

  if slot >= @first { slot - @first < @length } else { slot + @slots - @first < @length }
}

pub fn Arc.turned(self, steps: Int) -> Arc {
  claim result.slots == @slots and result.length == @length
  claim result.first == step(@first, steps, @slots)

  Arc { ..self, first: step(@first, steps, @slots) }
}

// Moves the clockwise end, but never to less than one slot or more than the whole circle.
pub fn Arc.stretched(self, steps: Int) -> Arc {
  Arc { ..self, length: (@length + steps).clamp(1, @slots) }
}

// An arc that crosses the top has the slots on both sides of it, and none from the far side.
pub proof fn crosses_the_top(first: Int, last: Int, slots: SlotCount, slot: Int) {
  require 0 <= last < first < slots, 0 <= slot < slots
  claim Arc.between(first, last, slots).has(slot) == (slot >= first or slot <= last)
}
