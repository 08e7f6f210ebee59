// The garden from above, drawn under the wind rose so that its obstacles line up with the dents.
import ../invent/garden { Obstacle }
import ./shapes

const leaf_clumps = 9

pub view GardenPlan() {
  live house = shapes.point(Obstacle.house.bearing, 116.0)
  live oak = shapes.point(Obstacle.oak.bearing, 127.0)

  <g class="plan">
    <g class="house" transform="translate({@house.x} {@house.y})">
      <g transform="rotate({Obstacle.house.bearing})">
        <rect x="-36" y="-19" width="72" height="38" rx="1.5"/>
        <path d="M -36 -19 L -24 -7 L -36 19 M 36 -19 L 24 -7 L 36 19 M -24 -7 H 24"/>
      </g>
      <text x="4" y="5" transform="rotate(-45 4 5)">"house"</text>
    </g>
    <g class="oak" transform="translate({@oak.x} {@oak.y})">
      <path d={crown()}/>
      <text>"oak"</text>
    </g>
  </g>
}

fn crown() -> Text {
  clumps = List.filled_by(leaf_clumps, i => {
    edge = shapes.point(360.0 * F64(i + 1) / F64(leaf_clumps), 19.0)
    "A 7.5 7.5 0 0 1 {edge.x} {edge.y}"
  })

  "M 0 -19 {clumps.join(" ")} Z"
}
