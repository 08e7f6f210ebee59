// One of the three dials, and what the pointer and the keys do on it.
import icons { Icon }
import ../rules/dials { Dial }
import ../rules/petals
import ../rules/selection { Selection }
import ../station
import ./face
import ./grip { Grip }
import ./layout { half_size, hub_radius }
import ./lenses
import ./shapes { Point }
import ./words

table title(dial: Dial) -> Str {
  :direction => "Wind from"
  :hour      => "Hour"
  :season    => "Season"
}

table name(dial: Dial) -> Str {
  :direction => "wind rose"
  :hour      => "hour dial"
  :season    => "season dial"
}

fn place_of(event: PointerEvent) -> Point {
  scale = 2.0 * half_size / event.width
  Point { x: event.x * scale - half_size, y: event.y * scale - half_size }
}

fn press(dial: Dial, event: PointerEvent) {
  place = place_of(event)
  if event.button != 0 or station.held is not none or place.radius() > half_size { return }
  if place.radius() < hub_radius {
    press_hub(dial)
  } else {
    station.grab(Grip(dial, event.id, place, station.selection.arc(dial)))
  }
}

// The rose's hub stands for the calm hours, and the other hubs for all of their dial.
fn press_hub(dial: Dial) {
  if dial == :direction and station.selection.wind != :calm {
    station.select(Selection { ..station.selection, wind: :calm })
  } else {
    clear(dial)
  }
}

fn clear(dial: Dial) { station.select(station.selection.without(dial)) }

fn press_key(dial: Dial, event: KeyEvent) {
  if event.ctrl or event.alt or event.meta or station.held is not none { return }
  match event.key {
    "ArrowRight" => adjust(dial, turn: 1)
    "ArrowLeft" => adjust(dial, turn: -1)
    "ArrowUp" => adjust(dial, stretch: 1)
    "ArrowDown" => adjust(dial, stretch: -1)
    "Escape" | "Delete" | "Backspace" => clear(dial)
    "c" | "C" if dial == :direction => press_hub(dial)
    else => return
  }

  event.prevent_default()
}

// On a dial that has no arc, the first arrow key puts a small one across the top.
fn adjust(dial: Dial, turn: Int = 0, stretch: Int = 0) {
  arc = station.selection.arc(dial)?.turned(turn).stretched(stretch)
    else dial.arc(dial.slots - 1, 1)
  station.select(station.selection.with_arc(dial, arc))
}

pub view DialPanel(dial: Dial) {
  <section class="dial dial-{dial.name}">
    <header>
      <h2>{title(dial)}</h2>
      <span class="choice" class.chosen={station.selection.uses(dial)}>
        {words.choice(station.selection, dial)}
        if station.selection.uses(dial) {
          <button class="plain" aria-label="Clear the {name(dial)}" on.click={clear(dial)}>
            <Icon name={icons.x}/>
          </button>
        }
      </span>
    </header>
    <svg
      viewBox="{-half_size} {-half_size} {2.0 * half_size} {2.0 * half_size}"
      role="slider"
      tabindex="0"
      aria-label="The {name(dial)}"
      aria-describedby="dial-help"
      aria-valuenow={station.selection.arc(dial)?.first else 0}
      aria-valuetext={words.choice(station.selection, dial)}
      on.pointerdown={press(dial, event)}
      on.pointermove={station.drag_to(event.id, place_of(event))}
      on.pointerup={station.release(event.id)}
      on.pointercancel={station.lose_pointer(event.id)}
      on.keydown={press_key(dial, event)}
    >
      <Drawing dial={dial}/>
    </svg>
  </section>
}

view Drawing(dial: Dial) {
  live lens = station.lens
  live arc = station.selection.arc(dial)
  live is_calm_only = dial == :direction and station.selection.wind == :calm
  live others = station.selection.without(dial)
  live shown = petals.petals(station.readings, @others, dial, @lens)
  live most =
    shapes.round_up(@shown.filter_map(petal => lenses.measure(@lens, petal)).max() else 0.0)
  live in_hub = petals.total(
    station.readings,
    if dial == :direction { Selection { ..@others, wind: :calm } } else { @others },
    @lens,
  )

  <face.Rim dial={dial}/>
  <face.Rings/>
  if @arc is some(arc) { <face.Brush dial={dial} arc={arc}/> }
  for slot, petal in @shown key slot {
    is_left_out = @is_calm_only or @arc?.has(slot) == false
    <face.PetalShape
      dial={dial}
      slot={slot}
      petal={petal}
      lens={@lens}
      most={@most}
      is_left_out={is_left_out}
    />
  }
  <face.Scale lens={@lens} most={@most}/>
  <g class="hub" class.chosen={@is_calm_only}>
    <circle r={hub_radius}/>
    <text class="hub-value" y="-7">{lenses.reading(@lens, @in_hub)}</text>
    <text y="13">
      if dial == :direction { "calm" } else { {words.choice(@others, dial)} }
    </text>
  </g>
}
