// One of the three dials, and what the pointer and the keys do on it.
import icons { Icon }
import ../rules/average { Average }
import ../rules/dials { Dial }
import ../rules/lens { fewest_trusted_hours }
import ../rules/petals { Petal }
import ../rules/selection { Selection }
import ../station
import ./drawing { Drawing }
import ./grip { Grip }
import ./layout { half_size, hub_radius, rim_radius, slot_toward }
import ./lenses
import ./shapes { Point }
import ./words

table title(dial: Dial) -> Str {
  :direction => "Wind from"
  :hour      => "Hour"
  :season    => "Season"
}

table name(dial: Dial) -> Str {
  :direction => "wind rose"
  :hour      => "hour dial"
  :season    => "season dial"
}

table quantity(dial: Dial) -> Str {
  :direction => "direction"
  :hour      => "time"
  :season    => "date"
}

fn place_of(event: PointerEvent) -> Point {
  scale = 2.0 * half_size / event.width
  Point { x: event.x * scale - half_size, y: event.y * scale - half_size }
}

fn press(dial: Dial, event: PointerEvent) {
  place = place_of(event)
  if event.button != 0 or station.held is not none or place.radius() > half_size { return }
  if place.radius() < hub_radius {
    press_hub(dial)
  } else {
    station.grab(Grip(dial, event.id, place, station.selection.arc(dial)))
  }
}

// The rose's hub stands for the calm hours, and the other hubs for all of their dial.
fn press_hub(dial: Dial) {
  if dial == :direction and station.selection.wind != :calm {
    station.select(Selection { ..station.selection, wind: :calm })
  } else {
    clear(dial)
  }
}

fn clear(dial: Dial) { station.select(station.selection.without(dial)) }

fn press_key(dial: Dial, event: KeyEvent) {
  if event.ctrl or event.alt or event.meta or station.held is not none { return }
  match event.key {
    "ArrowRight" => adjust(dial, turn: 1)
    "ArrowLeft" => adjust(dial, turn: -1)
    "ArrowUp" => adjust(dial, stretch: 1)
    "ArrowDown" => adjust(dial, stretch: -1)
    "Escape" | "Delete" | "Backspace" => clear(dial)
    "c" | "C" if dial == :direction => press_hub(dial)
    else => return
  }

  event.prevent_default()
}

// On a dial that has no arc, the first arrow key puts a small one across the top.
fn adjust(dial: Dial, turn: Int = 0, stretch: Int = 0) {
  arc = station.selection.arc(dial)?.turned(turn).stretched(stretch)
    else dial.arc(dial.slots - 1, 1)
  station.adjust(station.selection.with_arc(dial, arc))
}

fn petal_at(dial: Dial, event: PointerEvent) -> Int? {
  place = place_of(event)
  if event.touch or not (hub_radius < place.radius() < rim_radius) { return none }
  slot_toward(dial, place.degrees())
}

pub view DialPanel(dial: Dial) {
  var pointed_at: Int? = none

  live hovered = if station.held is none { @pointed_at } else { none }
  live others = station.selection.without(dial)
  live shown = petals.petals(station.readings, @others, dial, station.lens)
  live average = petals.needle(station.readings, station.selection, dial, station.lens)

  <section class="dial dial-{dial.name}">
    <header>
      <h2>{title(dial)}</h2>
      <span class="choice" class.chosen={station.selection.uses(dial)}>
        {words.choice(station.selection, dial)}
        if station.selection.uses(dial) {
          <button class="plain" aria-label="Clear the {name(dial)}" on.click={clear(dial)}>
            <Icon name={icons.x}/>
          </button>
        }
      </span>
    </header>
    <svg
      viewBox="{-half_size} {-half_size} {2.0 * half_size} {2.0 * half_size}"
      role="slider"
      tabindex="0"
      aria-label="The {name(dial)}"
      aria-describedby="dial-help"
      aria-valuenow={station.selection.arc(dial)?.first else 0}
      aria-valuetext={words.choice(station.selection, dial)}
      on.pointerdown={press(dial, event)}
      on.pointermove={
        station.drag_to(event.id, place_of(event))
        @pointed_at = petal_at(dial, event)
      }
      on.pointerleave={@pointed_at = none}
      on.pointerup={
        station.release(event.id)
        @pointed_at = none
      }
      on.pointercancel={station.lose_pointer(event.id)}
      on.keydown={press_key(dial, event)}
    >
      <Drawing dial={dial} shown={@shown} average={@average} hovered={@hovered}/>
    </svg>
    <Caption dial={dial} shown={@shown} average={@average} hovered={@hovered}/>
  </section>
}

// The petal that's chosen by itself, if it has anything to read out.
fn lone_petal(dial: Dial, shown: [Petal]) -> Int? {
  arc = try station.selection.arc(dial)
  if arc.length == 1 and lenses.has_readout(station.lens, shown[arc.first]) {
    arc.first
  } else {
    none
  }
}

// Says what one petal reads, or else where the needle points. Keys and fingers can't hover, so they
// get a petal's reading by choosing it alone.
view Caption(dial: Dial, shown: List<Petal>, average: Average, hovered: Int?) {
  live read_out = if hovered is none { lone_petal(dial, shown) } else { hovered }

  <p class="caption">
    if not station.can_show(station.lens) {
      "Needs " <b>"airfield_speed"</b> " and " <b>"airfield_temperature"</b>
    } else if @read_out is some(slot) {
      <b>{words.arc_name(dial, dial.arc(slot, slot))}</b>
      ": {lenses.describe(station.lens, shown[slot])}"
    } else if average.angle() is some(angle) {
      "Average {quantity(dial)} of {lenses.subject(station.lens)}: "
      <b>{words.angle_name(dial, angle)}</b>
      if average.count < fewest_trusted_hours { ", from only {words.count(average.count, "hour")}" }
    } else if dial == :direction and station.selection.wind == :calm {
      "Calm hours have no direction"
    } else if average.weight == 0 {
      "Nothing to average"
    } else {
      "No confident average {quantity(dial)}"
    }
  </p>
}
