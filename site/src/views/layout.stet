// Where things are on a dial, which both its drawing and its pointer handling go by.
import ../rules/dials { Dial }

// A dial is drawn in a square of twice this size, with these rings.
pub const half_size = 200.0
pub const hub_radius = 38.0
pub const petal_radius = 152.0
pub const rim_radius = 166.0
pub const label_radius = 190.0

pub fn start_of(dial: Dial, slot: Int) -> F64 { F64(dial.start_of(slot)) }

pub fn middle_of(dial: Dial, slot: Int) -> F64 {
  start_of(dial, slot) + F64(dial.slot_degrees) / 2.0
}

pub fn slot_toward(dial: Dial, degrees: F64) -> Int {
  dial.slot_at(degrees.floor().to_int_clamped(-720, 720).floor_mod(360))
}
