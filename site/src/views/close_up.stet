// A few days of the record, hour by hour.
import icons { Icon }
import ../focus { Focus, Subject }
import ../rules/readings { Reading }
import ../rules/spans { Span, outage_before, readings_in, spans_where, unknown_rain }
import ../station
import ./traces { Shade }
import ./words

table heading(subject: Subject) -> Str {
  :day       => "The day of"
  :storm     => "The storm of"
  :hot_spell => "The calm, sunny spell of"
  :fault     => "The fault of"
}

// Rain from an outage is in the reading that ends it, so a storm's span always has all its tips.
fn account(current: Focus) -> Text {
  during = readings_in(station.readings, current.span)
  if during.is_empty() { return "Nothing was logged, since the station was out." }
  tips = during.sum(reading => reading.tips)
  unseen = during.sum(reading => reading.outage_tips())
  suspect = during.count(reading => reading.is_suspect())

  var text = "The bucket recorded {words.count(tips, "tip")}, or {words.millimetres(tips)}."
  if tips == 0 { text = "No rain was recorded." }
  if unseen > 0 {
    text.add(" Of that, {words.millimetres(unseen)} fell in an outage.")
  }

  if during[0].rain == :uncounted {
    unknown = "The rain of the log’s first hour is unknown."
    text = if during.size == 1 { unknown } else { "{text} {unknown}" }
  }

  if during.last()?.hour != current.span.end() - 1 {
    text.add(" The station then went out, so any later rain isn’t counted here.")
  }

  if current.subject == :day and current.span.hours < 24 {
    text.add(" The log covers only {words.count(current.span.hours, "hour")} of this day.")
  }

  if during.any(reading => reading.was_reset) { text.add(" Its counter was reset.") }
  if suspect > 0 {
    text.add(" The thermometer probably read high for {words.count(suspect, "hour")}.")
  }

  text
}

fn readout(hour: Int) -> Text {
  when = "{words.day(hour)}, {words.clock(hour)}"
  if not station.extent.has(hour) { return "{when}: outside the log" }
  [reading] =
    readings_in(station.readings, Span { first: hour, hours: 1 }) else return "{when}: an outage"
  wind = if reading.direction is some(from) {
    "{reading.speed} km/h from the {words.compass_point(from)}"
  } else {
    "calm"
  }

  airfield = reading.airfield.map(open => " (airfield {words.tenths(open.temperature)})") else ""
  rain = match reading.rain {
    :timed => words.millimetres(reading.tips)
    :from_outage => "{words.millimetres(reading.tips)} since the outage began"
    :uncounted => "rain unknown"
  }

  "{when}: {wind}, {words.tenths(reading.temperature)} °C{airfield}, {rain}"
}

fn readings_of_unknown_rain(readings: [Reading], days: Span) -> List<Reading> {
  readings.filter(reading => unknown_rain(reading) is some(span) and span.overlap(days).hours > 0)
}

pub view CloseUp() {
  // How far across the plot the pointer or the keys have put the cursor, from 0 to 1.
  var across: F64? = none

  live span = focus.current.span
  live days = focus.days
  live shown: List<Reading> = readings_in(station.readings, @days)

  // An outage that's in view may end at a reading that isn't.
  live of_unknown_rain = readings_of_unknown_rain(station.readings, @days)
  live pointed_at = if @across is some(share) and 0.0 <= share < 1.0 {
    @days.first + (share * F64(@days.hours)).to_int_clamped(0, @days.hours - 1)
  } else {
    none
  }

  fn point_at(event: PointerEvent) {
    @across = event.x / event.width * traces.width / traces.plot_width
  }

  // The first key puts the cursor at the start of what was opened.
  fn step_hours(count: Int) {
    hour = if @pointed_at is some(current) { current + count } else { @span.first }
    @across = (F64((hour - @days.first).clamp(0, @days.hours - 1)) + 0.5) / F64(@days.hours)
  }

  <section id="close-up" class="close-up panel">
    <header>
      <h2>"{heading(focus.current.subject)} {words.date(@span.first)}"</h2>
      <button
        class="ghost icon small"
        aria-label="The day before"
        disabled={@span.first_day() == station.extent.first_day()}
        on.click={focus.step_days(-1)}
      >
        <Icon name={icons.chevron_left}/>
      </button>
      <button
        class="ghost icon small"
        aria-label="The day after"
        disabled={@span.first_day() == station.extent.last_day()}
        on.click={focus.step_days(1)}
      >
        <Icon name={icons.chevron_right}/>
      </button>
    </header>
    <p class="note">
      if @pointed_at is some(hour) { {readout(hour)} } else { {account(focus.current)} }
    </p>
    <svg
      viewBox="0 0 {traces.width} {traces.height}"
      role="slider"
      tabindex="0"
      aria-label="Wind, temperature and rain from {words.date(@days.first)} to {words.date(@days.end() - 1)}"
      aria-valuemax={@days.hours - 1}
      aria-valuenow={(@pointed_at else @span.first) - @days.first}
      aria-valuetext={readout(@pointed_at else @span.first)}
      on.pointermove={point_at(event)}
      on.click={point_at(event)}
      on.keydown.left.prevent={step_hours(-1)}
      on.keydown.right.prevent={step_hours(1)}
      on.keydown.escape={@across = none}
      on.pointerleave={@across = none}
      on.blur={@across = none}
    >
      <Shade class="in-focus" span={@span} days={@days}/>
      for outage in @of_unknown_rain.filter_map(outage_before) key outage.first {
        <Shade class="outage" span={outage} days={@days}/>
      }
      for spell in spans_where(@shown, reading => reading.is_suspect()) key spell.first {
        <Shade class="suspect" span={spell} days={@days}/>
      }
      if @pointed_at is some(first) {
        <Shade class="cursor" span={Span { first, hours: 1 }} days={@days}/>
      }
      <traces.DayLines days={@days}/>
      <traces.WindArrows readings={@shown} days={@days}/>
      <traces.Temperatures readings={@shown} days={@days}/>
      <traces.RainBars readings={@shown} days={@days}/>
      for reading in @of_unknown_rain key reading.hour {
        <traces.UnknownRain reading={reading} days={@days}/>
      }
      <traces.Outside record={station.extent} days={@days}/>
      <traces.Counter readings={@shown} days={@days}/>
    </svg>
    <div class="legend">
      <p>"Point at an hour to read it" <span class="key-help">", or use ← →"</span> "."</p>
      <ul>
        <li><i class="key-garden"></i>"Garden"</li>
        if station.has_airfield { <li><i class="key-usual"></i>"Airfield"</li> }
        <li><i class="suspect"></i>"Calm and sunny"</li>
        <li><i class="outage"></i>{words.unknown_rain_label(@shown)}</li>
        <li><i class="key-reset"></i>"Counter reset"</li>
      </ul>
    </div>
  </section>
}
