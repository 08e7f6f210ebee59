import test_tabs { open_tab }
import ../testing/logs { airfield_header, regular_log }
import ../testing/model { millimetres, partition, share, plain_hours, timed_tips, wet_percent }
import ../testing/screen { captions, figure_notes, figures }
import ../testing/steps { open_cleared, open_log, sweep }

with test_tabs

fn mean_text(total: Int, count: Int) -> Text { (F64(total) / F64(count)).to_fixed(1) }

test "the figures are those of the selected hours" {
  (tab, all) = (open_cleared(), plain_hours())
  sweep(tab, "hour", [140.0, 220.0])
  sweep(tab, "season", [155.0, 235.0])
  (picked, rest) = partition(all, hour => 9 <= hour.clock < 15 and 6 <= hour.date.month <= 8)
  (suspect, trusted) = partition(picked, hour => hour.is_calm() and hour.entry.sunlight >= 400)
  speed = picked.sum(hour => hour.entry.speed)
  tips = all.sum(hour => hour.tips)
  excess = suspect.sum(hour => hour.entry.temperature - hour.airfield.temperature)

  expect figures(tab) == [
    picked.size.with_commas(),
    "{wet_percent(picked).to_fixed(0)}%",
    millimetres(timed_tips(picked)),
    "{mean_text(speed, picked.size)} km/h",
    "{mean_text(picked.sum(hour => hour.entry.temperature), 10 * picked.size)} °C",
    "{suspect.size}",
  ]
  expect figure_notes(tab) == [
    "of {all.size.with_commas()} logged, and {picked.count(hour => hour.is_calm())} of them calm",
    "against {wet_percent(rest).to_fixed(0)}% in all other hours",
    "of {millimetres(tips)} in all, counting {millimetres(tips - timed_tips(all))} in outages",
    "{share(speed, picked.sum(hour => hour.airfield.speed)).to_fixed(0)}% of the airfield’s",
    "{mean_text(trusted.sum(hour => hour.entry.temperature), 10 * trusted.size)} °C without the calm, sunny hours",
    "reading {mean_text(excess, 10 * suspect.size)} °C above the airfield on average",
  ]
}

test "a selection with no hours in it shows no made-up figures" {
  tab = open_cleared()
  sweep(tab, "direction", [20.0])
  sweep(tab, "hour", [5.0])
  sweep(tab, "season", [5.0])
  expect figures(tab) == ["0", "–", "–", "–", "–", "0"]
  expect captions(tab) == List.filled(3, Text("Nothing to average"))
}

test "the figures follow the rose too, whether it has an arc across north or the calms" {
  wind = each("32-4", "calm")
  tab = open_tab("/?wind={wind}&hours=20-3")
  picked = plain_hours().filter(hour => {
    is_wanted = if wind == "calm" { hour.is_calm() } else { hour.is_from(315, 45) }
    is_wanted and not (4 <= hour.clock < 20)
  })

  expect figures(tab)[..3] == [
    picked.size.with_commas(),
    "{wet_percent(picked).to_fixed(0)}%",
    millimetres(timed_tips(picked)),
  ]
}

test "a chance of rain needs ten hours" {
  (count, hours) = (each(9, 10), plain_hours().filter(hour => hour.is_from(85, 95)))
  early = hours.filter(hour => hour.date.month <= 4)
  clock = List.filled_by(24, clock => early.count(hour => hour.clock == clock)).find(count)
    else panic("no hour of the day has {count} readings")
  tab = open_tab("/?wind=9-9&hours={clock}-{clock}&season=0-11")
  chance = "{wet_percent(early.filter(hour => hour.clock == clock)).to_fixed(0)}%"
  expect figures(tab)[..2] == ["{count}", if count < 10 { "–" } else { chance }]
}

test "the reading that ends an outage isn't one of those ten hours" {
  tab = open_tab("/?record=2&wind=19-19&season=10-10")
  expect figures(tab)[..2] == ["10", "–"]
}

test "one hour's wind speed has no share of the airfield's" {
  tab = open_tab("/?record=1&show=shelter&wind=9-9&hours=3-3&season=3-5")
  expect figures(tab)[3] == "17.0 km/h" and figure_notes(tab)[3] == ""
}

test "a share of the airfield's wind needs ten hours" {
  (count, note) = each((9, ""), (10, "50% of the airfield’s"))
  tab = open_log(regular_log(count, _ => "90,6,15,0,0,12,15", columns: airfield_header))
  expect figures(tab)[3] == "6.0 km/h" and figure_notes(tab)[3] == note
}
