// What the page shows for a log that has few hours, or long gaps between them.
import test_tabs { BrowserTab, css }
import time { Date }
import ../rules/lens { Lens }
import ../testing/logs { airfield_header, gap_log, header, line_at, log_of, regular_log }
import ../testing/model
import ../testing/screen { captions, figure_notes, figures, full_scale, value_at }
import ../testing/steps { open_log, point }
import ../views/lenses

with test_tabs

// Whether just these petals have the ring for too few hours.
fn has_rings(tab: BrowserTab, dial: Str, slots: [Int]) -> Bool {
  listed = slots.map(slot => "[data-slot='{slot}']").join(", ")
  tab.count(css(".dial-{dial} .unknown")) == slots.size
    and (slots.is_empty() or tab.count(css(".dial-{dial} :is({listed}) .unknown")) == slots.size)
}

fn slots_where(count: Size, is_wanted: fn(Int) -> Bool) -> List<Int> {
  List.filled_by(count, slot => Int(slot)).filter(slot => is_wanted(slot))
}

test "ten days of outage have no amount of rain, in the figures, a hub or a petal" {
  tab = open_log(gap_log, query: "show=rainfall&wind=all&season=16-16")
  expect figures(tab) == ["0", "–", "–", "–", "–", "0"]
  expect figure_notes(tab)[2] == "of 50.0 mm in all, counting 50.0 mm in outages"
  expect tab.texts(css(".hub-value")) == ["–", "–", "0 mm"]
  expect has_rings(tab, "season", slots_where(36, slot => slot != 15))
  expect tab.has_text(css(".instruments .legend"), "Too few hours")

  // It reads out the same whether it's chosen alone or pointed at.
  expect captions(tab)[2] == "11 Jun to 20 Jun: 0 hours, too little to tell"
  point(tab, "season", 175.0)
  expect captions(tab)[2] == "21 Jun to 30 Jun: 0 hours, too little to tell"
}

test "two hours that are known to be dry have 0.0 mm" {
  tab = open_log(gap_log, query: "show=rainfall&wind=all&season=15-15")
  expect figures(tab)[..3] == ["2", "–", "0.0 mm"]
  expect captions(tab)[2] == "1 Jun to 10 Jun: 0.0 mm in 2 hours"
}

test "a count of hours is still 0 where there are none" {
  tab = open_log(gap_log, query: "show=wind&wind=all&season=16-16")
  expect tab.texts(css(".hub-value")) == ["0 h", "0 h", "3 h"] and tab.count(css(".unknown")) == 0
  expect not tab.has_text(css(".instruments .legend"), "Too few hours")
}

test "a log that measured no rain at all has no total under Rainfall" {
  (counter, note) = each(
    (9, "since this log’s rain is unknown"),
    (0, "of 0.0 mm in all, counting 0.0 mm in outages"),
  )
  tab = open_log("{header}\n2023-06-01 09:00,90,10,15,0,{counter}")
  expect figure_notes(tab)[2] == note
}

// The petals that the dashed line passes over, each with the value that it has at their middle.
fn dashed_line(tab: BrowserTab, dial: Str) -> Map<Int, F64?> {
  (width, lead) = if dial == "hour" {
    (15.0, 0.0)
  } else if dial == "season" {
    (10.0, 0.0)
  } else {
    (10.0, 5.0)
  }

  most = full_scale(tab, dial)
  var found = Map<Int, F64?>()
  for i in 1..=tab.count(css(".dial-{dial} .usual")) {
    points = tab.attribute(css(".dial-{dial} :nth-child({i} of .usual)"), "points") else ""
    corners = points.words().map(corner => {
      [x, y] =
        corner.split(',').filter_map(part => part.to_float()) else panic("{corner} is no point")
      ((x.atan2(-y).to_degrees() + lead).floor_mod(360.0) / width, x.hypot(y))
    })

    // A piece has some length, and never jumps over a petal.
    expect corners.size > 1
    for at, (place, radius) in corners {
      expect at == 0 or 0.4 < (place - corners[at - 1].0).floor_mod(360.0 / width) < 1.1
      edit value = found.get_or_insert(place.floor().to_int_clamped(), none)
      if (place - place.floor()).is_near(0.5, 0.01) { value = value_at(radius, most) }
    }
  }

  found
}

test "where it never stops raining, the dashed line is at 100% or isn't there" {
  text = regular_log(768, hour => "{hour / 24 * 45 % 360},10,15,0,{hour}")
  tab = open_log(text, query: "show=chance&wind=all&hours=0-11")
  (rose, season) = (dashed_line(tab, "direction"), dashed_line(tab, "season"))
  expect rose.keys().sorted() == [0, 5, 9, 14, 18, 23, 27, 32]
  expect season.keys().sorted() == [15, 16, 17, 18]

  // The first hour, whose counter is 0, is the only dry one.
  for (line, first, hours) in [(rose, 0, 96), (season, 15, 240)] {
    for slot, value in line {
      expected = if slot == first { model.share(hours - 1, hours) } else { 100.0 }
      expect value is some(drawn) and drawn.is_near(expected, 0.02)
    }
  }
}

test "the dashed line isn't broken at midnight or New Year" {
  tab = open_log(
    "{header}\n2023-12-31 23:00,90,10,15,0,0\n2024-01-01 00:00,90,10,15,0,5",
    query: "show=rainfall&wind=9-9",
  )
  expect dashed_line(tab, "hour").keys() == [23, 0] and tab.count(css(".dial-hour .usual")) == 1
  expect dashed_line(tab, "season").keys() == [35, 0] and tab.count(css(".dial-season .usual")) == 1
}

// A patchy log is made of runs of hourly lines, each of which follows a pause.
table Pause | hours: Int {
  no_pause  | 0
  an_hour   | 1
  a_day     | 24
  ten_days  | 240
}

// `slot` is its petal on the rose, which a calm doesn't have.
table Breeze | cells: Str | slot: Int? {
  east       | "90,6"     | 9
  north      | "0,6"      | 0
  calm       | ",1"       | none
}

type RunLength = Int where 1 <= it <= 14
data Run { pause: Pause, hours: RunLength, breeze: Breeze, is_wet: Bool }
type Runs = List<Run> where 1 <= it.size <= 6

// One line, by its petal on each dial.
data Logged { wind: Int?, clock: Int, third: Int, is_rain_known: Bool }

fn patchy_log(runs: [Run], is_counter_running: Bool) -> (Text, List<Logged>) {
  start = Date { year: 2023, month: 12, day: 30 }
  var written = List<Text>(), lines = List<Logged>()
  var hour = 0, counter = if is_counter_running { 50 } else { 0 }
  for run in runs {
    hour += run.pause.hours
    for i in 0..run.hours {
      if run.is_wet { counter += 1 }
      date = start.plus_days(hour / 24) else panic("no date")
      written.push(line_at(hour, "{run.breeze.cells},15,0,{counter},12,13", from: start))
      lines.push(Logged {
        wind: run.breeze.slot,
        clock: hour % 24,
        third: 3 * (date.month - 1) + min((date.day - 1) / 10, 2),
        is_rain_known: if lines.is_empty() { counter == 0 } else { i > 0 or run.pause.hours == 0 },
      })

      hour += 1
    }
  }

  (log_of(written, columns: airfield_header), lines)
}

// Which dials have an arc: of east winds, of the morning, and of early January.
data Arcs { wind: Bool = false, hours: Bool = false, season: Bool = false }

fn Arcs.query(self) -> Text {
  "wind={if @wind { "9-9" } else { "all" }}&hours={if @hours { "0-11" } else { "all" }}"
    + "&season={if @season { "0-0" } else { "all" }}"
}

fn Arcs.pick(self, lines: [Logged]) -> List<Logged> {
  lines.filter(line => {
    (not @wind or line.wind == 9)
      and (not @hours or line.clock < 12)
      and (not @season or line.third == 0)
  })
}

fn Arcs.without(self, dial: Str) -> Arcs {
  Arcs {
    wind: @wind and dial != "direction",
    hours: @hours and dial != "hour",
    season: @season and dial != "season",
  }
}

const dials: List<(Text, Int)> = [("direction", 36), ("hour", 24), ("season", 36)]

fn in_petal(lines: [Logged], dial: Str, slot: Int) -> List<Logged> {
  lines.filter(line => match dial {
    "direction" => line.wind == slot
    "hour" => line.clock == slot
    else => line.third == slot
  })
}

// Whether these hours are enough for what a tab measures.
fn are_enough(lines: [Logged], lens: Lens) -> Bool {
  match lens {
    :chance => lines.count(line => line.is_rain_known) >= 10
    :rainfall => lines.any(line => line.is_rain_known)
    :wind => true
    :shelter | :heat => lines.size >= 10
  }
}

test "in any log, each part of the page has a value just when it has the hours for one" (
  runs: Runs,
  is_counter_running: Bool,
  arcs: Arcs,
) {
  (text, lines) = patchy_log(runs, is_counter_running)
  (tab, picked) = (open_log(text, query: arcs.query()), arcs.pick(lines))
  for lens in Lens.all {
    tab.click(lenses.title(lens))
    for (dial, slots) in dials {
      others = arcs.without(dial).pick(lines)
      in_hub = others.filter(line => dial != "direction" or line.wind is none)
      expect (tab.texts(css(".dial-{dial} .hub-value")) != ["–"]) == are_enough(in_hub, lens)
      thin = slots_where(slots, slot => not are_enough(in_petal(others, dial, slot), lens))
      expect has_rings(tab, dial, thin)

      // Only another dial's arc brings the dashed line, which goes by all of the log's hours.
      is_compared = arcs.without(dial) != Arcs {}
      expect dashed_line(tab, dial).keys().sorted() == slots_where(slots, slot => {
        is_compared and are_enough(in_petal(lines, dial, slot), lens)
      })
    }
  }

  [_, chance, rainfall, speed, temperature, _] =
    figures(tab).map(figure => figure != "–") else panic("there should be six figures")
  expect (chance, rainfall) == (are_enough(picked, :chance), are_enough(picked, :rainfall))
  expect speed == (picked.size > 0) and temperature == (picked.size > 0)

  // The one share that isn't of the selected hours is the chance of rain in all the others.
  known_in_rest = lines.count(line => line.is_rain_known) - picked.count(line => line.is_rain_known)
  expect figure_notes(tab).map(note => note.has('%'))
    == [false, known_in_rest >= 10, false, picked.size >= 10, false, false]
}
