// One of the three dials.
import ../rules/dials { Dial }
import ../rules/petals
import ../station
import ./face { half_size }
import ./lenses
import ./shapes

table title(dial: Dial) -> Str {
  :direction => "Wind from"
  :hour      => "Hour"
  :season    => "Season"
}

pub view DialPanel(dial: Dial) {
  live others = station.selection.without(dial)
  live shown = petals.petals(station.readings, @others, dial, station.lens)
  live most =
    shapes.round_up(@shown.filter_map(petal => lenses.measure(station.lens, petal)).max() else 0.0)

  <section class="dial dial-{dial.name}">
    <header><h2>{title(dial)}</h2></header>
    <svg
      viewBox="{-half_size} {-half_size} {2.0 * half_size} {2.0 * half_size}"
      role="img"
      aria-label={title(dial)}
    >
      <face.Rim dial={dial}/>
      <face.Rings/>
      for slot, petal in @shown key slot {
        <face.PetalShape dial={dial} slot={slot} petal={petal} lens={station.lens} most={@most}/>
      }
      <circle class="hub" r={face.hub_radius}/>
      <face.Scale lens={station.lens} most={@most}/>
    </svg>
  </section>
}
