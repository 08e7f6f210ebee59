// A dial's picture, for the readings that are selected.
import ../rules/average { Average }
import ../rules/dials { Dial }
import ../rules/lens { Lens }
import ../rules/petals { Petal }
import ../rules/selection { Selection }
import ../station
import ./face
import ./layout { hub_radius }
import ./lenses
import ./plan { GardenPlan }
import ./shapes
import ./words

// The whole record's shape, to compare a selection with. A total is shrunk until it adds up to the
// same as the petals do, since otherwise it would dwarf them.
fn usual_shape(lens: Lens, whole: [Petal], shown: [Petal]) -> List<F64?> {
  shrink = if lens.is_share() {
    1.0
  } else {
    F64(shown.sum(petal => petal.amount())) / F64(max(whole.sum(petal => petal.amount()), 1))
  }

  whole.map(petal => lenses.measure(lens, petal).map(value => shrink * value))
}

pub view Drawing(dial: Dial, shown: List<Petal>, average: Average, hovered: Int?) {
  live lens = station.lens
  live arc = station.selection.arc(dial)
  live is_calm_only = dial == :direction and station.selection.wind == :calm
  live others = station.selection.without(dial)
  live whole = petals.petals(station.readings, Selection {}, dial, @lens)
  live usual = usual_shape(@lens, @whole, shown)
  live values = shown.filter_map(petal => lenses.measure(@lens, petal))

  // Shelter is always drawn against all of the airfield's wind, so that a dent is plain to see.
  live least = if @lens == :shelter { 100.0 } else { 0.0 }
  live most =
    shapes.round_up(max((@values + @usual.filter_map(value => value)).max() else 0.0, @least))

  <face.Rim dial={dial}/>
  <face.Rings/>
  if dial == :direction and not station.is_own { <GardenPlan/> }
  if @arc is some(arc) { <face.Brush dial={dial} arc={arc}/> }
  for slot, petal in shown key slot {
    if not station.can_show(@lens) { continue }
    <face.PetalShape
      dial={dial}
      slot={slot}
      petal={petal}
      lens={@lens}
      most={@most}
      class.left-out={@is_calm_only or @arc?.has(slot) == false}
      class.hovered={hovered == slot}
    />
  }
  if station.can_show(@lens) and not @others.is_everything() {
    <face.Outline dial={dial} values={@usual} most={@most}/>
  }
  if average.angle() is some(angle) { <face.Needle dial={dial} angle={angle}/> }
  if station.can_show(@lens) { <face.Scale lens={@lens} most={@most}/> }
  <Hub dial={dial} others={@others} is_chosen={@is_calm_only}/>
}

view Hub(dial: Dial, others: Selection, is_chosen: Bool) {
  live inside = if dial == :direction { Selection { ..others, wind: :calm } } else { others }
  live total = petals.total(station.readings, @inside, station.lens)

  <g class="hub" class.chosen={is_chosen}>
    <circle r={hub_radius}/>
    <text class="hub-value" y="-7">{lenses.reading(station.lens, @total)}</text>
    <text class="hub-label" y="13">
      if dial == :direction { "when calm" } else { {words.choice(others, dial)} }
    </text>
  </g>
}
