// The three dials, and where a reading falls on each.
import time { Date }
import ./arc { Arc, SlotCount }
import ./average { Angle }
import ./calendar
import ./readings { Reading }

// `lead` is how many degrees before the top the first slot begins, which centres a slot on north.
// The season's slots are thirds of months.
pub table Dial | slots: SlotCount | slot_degrees: Int | lead: Int {
  direction    | 36               | 10                | 5
  hour         | 24               | 15                | 0
  season       | 36               | 10                | 0
}

// Where a reading is on the dial. A calm one has no place on the wind rose.
pub fn Dial.angle_of(self, reading: Reading) -> Angle? {
  claim if self == :direction { result == reading.direction } else { result is not none }

  match self {
    :direction => reading.direction
    :hour => reading.hour % 24 * 15
    :season => calendar.season_angle(calendar.date_at(reading.hour))
  }
}

pub fn Dial.slot_at(self, angle: Angle) -> Int {
  claim 0 <= result < @slots
  claim 0 <= (angle - @start_of(result)).floor_mod(360) < @slot_degrees

  match self {
    :direction => (angle + 5) % 360 / 10
    :hour => angle / 15
    :season => angle / 10
  }
}

// Which third of which month a date is in, from 0 for 1 to 10 January up to 35 for late December.
pub spec fn third_of(date: Date) -> Int {
  3 * (date.month - 1) + if date.day <= 10 { 0 } else if date.day <= 20 { 1 } else { 2 }
}

pub fn Dial.slot_of(self, reading: Reading) -> Int? {
  claim match self {
    :direction => if reading.direction is some(from) {
      result is some(slot) and (from - (10 * slot - 5)).floor_mod(360) < 10
    } else {
      result is none
    }
    :hour => result == reading.hour % 24
    :season => result == third_of(calendar.date_at(reading.hour))
  }

  @slot_at(try @angle_of(reading))
}

// The angle at which a slot begins, which is negative for the slot round north.
pub fn Dial.start_of(self, slot: Int) -> Int { slot * @slot_degrees - @lead }

pub fn Dial.arc(self, first: Int, last: Int) -> Arc { Arc.between(first, last, @slots) }
