// What the record says about the owner's hunch, in the hours and the season that are selected.
import ../rules/hunch { Chance, Verdict }
import ../rules/petals
import ../rules/summary
import ../station
import ./words

table headline(verdict: Verdict) -> Str {
  :holds          => "The hunch holds"
  :unclear        => "No clear sign of it"
  :contradicted   => "The hunch is wrong"
  :too_few_hours  => "Too few hours to tell"
  :too_few_storms => "Too few storms to tell"
}

fn share(chance: Chance) -> Text {
  words.percent(summary.chance_of_rain(chance.wet, chance.hours))
}

pub view HunchVerdict() {
  live when = station.selection.without(:direction)
  live evidence = hunch.weigh(station.readings, station.storms, @when)
  live rainfall = petals.petals(station.readings, @when, :direction, :rainfall)

  <aside class="verdict" aria-label="The hunch">
    <p>
      "Do east winds bring rain? "
      <strong>
        "{headline(@evidence.verdict())}{if @when.limits_time() { " at these times" } else { "" }}."
      </strong>
    </p>
    <p class="note">
      if @evidence.verdict() == :too_few_hours {
        if @when.limits_time() {
          "There’s too little wind or rain here to judge. Try a wider arc of hours or of the year."
        } else {
          "The record has too little wind or rain to judge."
        }
      } else {
        "It rains in {share(@evidence.east)} of the hours with an east wind ({words.count(@evidence.east_storms, "storm")}), "
        "and in {share(@evidence.others)} with any other ({words.count(@evidence.other_storms, "storm")}). "
        if hunch.wettest_quarter(@rainfall) is some(quarter) {
          "The most rain in all, {words.millimetres(hunch.rain_from(@rainfall, quarter))}, comes from the {quarter.name}."
        }
      }
    </p>
  </aside>
}
