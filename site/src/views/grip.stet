// Works out what a press on a dial takes hold of, and follows the pointer from there.
import ../rules/arc { Arc }
import ../rules/dials { Dial }
import ../rules/drag { Drag }
import ./layout { hub_radius, middle_of, rim_radius, slot_toward, start_of }
import ./shapes { Point }

const handle_reach = 20.0

// A handle sits on the line between two slots, so `nudge` turns the pointer's angle toward the
// middle of the slot that the handle stands for. Otherwise the slightest move would change the arc.
pub type Grip { pub readonly dial: Dial, pub readonly pointer: Int, drag: Drag, nudge: F64 = 0.0 }

// A press on a handle moves that end, one inside the arc turns it, and any other starts a new arc.
pub fn Grip.new(dial: Dial, pointer: Int, place: Point, current: Arc?) -> Grip {
  slot = slot_toward(dial, place.degrees())
  sweep = Grip { dial, pointer, drag: Drag.sweep(slot, dial.slots) }
  arc = current else return sweep

  to_first = place.distance_to(shapes.point(start_of(dial, arc.first), rim_radius))
  to_last = place.distance_to(shapes.point(start_of(dial, arc.first + arc.length), rim_radius))
  if min(to_first, to_last) <= handle_reach {
    (drag, end) = if to_first < to_last {
      (Drag.by_first_end(arc), arc.first)
    } else {
      (Drag.by_last_end(arc), arc.last())
    }

    return Grip { dial, pointer, drag, nudge: middle_of(dial, end) - place.degrees() }
  }

  // Turning a whole circle would do nothing.
  if arc.has(slot) and not arc.is_whole() {
    Grip { ..sweep, drag: Drag.carry(arc, slot) }
  } else {
    sweep
  }
}

pub fn Grip.move_to(edit self, place: Point) {
  // Near the centre, a tiny move is a huge turn.
  if place.radius() < hub_radius / 2.0 { return }
  @drag.move_to(slot_toward(@dial, place.degrees() + @nudge))
}

pub fn Grip.arc(self) -> Arc { @drag.arc() }
