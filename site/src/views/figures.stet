// The figures for the selected hours.
import ../rules/summary { Summary, mean }
import ../station
import ./words

fn degrees(tenths: Int?) -> Text { "{words.tenths(tenths else return "–")} °C" }

fn chance_of_rain(hours: Summary) -> Text { words.percent(hours.wet_percent()) }
fn rainfall(hours: Summary) -> Text { words.millimetres(hours.rainfall() else return "–") }

pub view Figures() {
  live parts = summary.split(station.readings, station.selection)
  live selected = @parts.selected
  live all_tips = @selected.tips + @parts.rest.tips + @parts.outage_tips

  <dl class="figures panel">
    <Figure name="Hours selected" value={@selected.hours.with_commas()}>
      "of {station.readings.size.with_commas()} logged"
      if @selected.calm_hours > 0 { ", and {@selected.calm_hours.with_commas()} of them calm" }
    </Figure>
    <Figure name="Chance of rain" value={chance_of_rain(@selected)}>
      if @parts.rest.hours == 0 {
        "in any one hour"
      } else {
        "against {chance_of_rain(@parts.rest)} in all other hours"
      }
    </Figure>
    <Figure name="Rainfall" value={rainfall(@selected)}>
      if station.readings.any(reading => reading.rain != :uncounted) {
        "of {words.millimetres(@all_tips)} in all, counting {words.millimetres(@parts.outage_tips)} in outages"
      } else {
        "since this log’s rain is unknown"
      }
    </Figure>
    <Figure
      name="Wind speed"
      value={
        if mean(10 * @selected.speed, @selected.hours) is some(speed) {
          "{words.tenths(speed)} km/h"
        } else {
          "–"
        }
      }
    >
      if @selected.airfield_percent() is some(share) { "{share}% of the airfield’s" }
    </Figure>
    <Figure name="Temperature" value={degrees(mean(@selected.temperature, @selected.hours))}>
      if @selected.suspect_hours == 0 {
        "on average"
      } else if @selected.trusted_temperature() is some(trusted) {
        "{degrees(trusted)} without the calm, sunny hours"
      }
    </Figure>
    <Figure name="Calm, sunny hours" value={@selected.suspect_hours.with_commas()}>
      if @selected.suspect_excess is some(total)
          and mean(total, @selected.suspect_hours) is some(excess) {
        "reading {degrees(excess)} above the airfield on average"
      } else {
        "when the thermometer probably reads high"
      }
    </Figure>
  </dl>
}

view Figure(name: Str, value: Str, children: view()) {
  <div>
    <dt>{name}</dt>
    <dd class="figure">{value}</dd>
    <dd class="note">children()</dd>
  </div>
}
