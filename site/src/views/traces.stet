// The close-up's chart: wind, temperature, rain and the raw counter, hour by hour.
import ../rules/lens { rain_band }
import ../rules/readings { Reading }
import ../rules/spans { Span, spaced_out, unknown_rain }
import ./words

pub const width = 560.0
pub const height = 372.0
pub const plot_width = 524.0
const plot_height = 350.0
const rain_top = 190.0
const rain_bottom = 268.0

// An amount of rain needs about this much room to be written level.
const amount_width = 70.0

// A row of the chart, which shows values from `low` to `high`.
data Row { top: F64, bottom: F64, low: Int, high: Int }

fn Row.y(self, value: Int) -> F64 {
  (@bottom - (@bottom - @top) * F64(value - @low) / F64(@high - @low)).round_to(2)
}

// Where an hour begins.
fn x_of(hour: Int, days: Span) -> F64 {
  (plot_width * F64(hour - days.first) / F64(days.hours)).round_to(2)
}

fn middle_of(hour: Int, days: Span) -> F64 { (x_of(hour, days) + x_of(hour + 1, days)) / 2.0 }

// A line through the readings, which breaks at each outage.
fn line(readings: [Reading], days: Span, row: Row, value: fn(Reading) -> Int?) -> Text {
  var path = ""
  for i, reading in readings {
    measured = value(reading) else continue
    pen = if i == 0 or reading.follows_outage() { "M" } else { "L" }
    path.add("{pen}{middle_of(reading.hour, days)} {row.y(measured)} ")

    // A reading that's joined to no other is a dot.
    if pen == "M" and readings.get(i + 1)?.follows_outage() != false { path.add("h0 ") }
  }

  path
}

// Shades the part of a span that's within the days shown.
pub view Shade(span: Span, days: Span, ...rect) {
  live from = x_of(max(span.first, days.first), days)
  live to = x_of(min(span.end(), days.end()), days)

  if @from < @to {
    <rect x={@from} width={@to - @from} height={plot_height} .../>
  }
}

// A storm that spans a long outage may last for months, whose lines would fill the chart.
const most_day_lines = 60

pub view DayLines(days: Span) {
  live pieces = days.by_day()

  for i, day in @pieces key i {
    is_dated = i % @pieces.size.ceil_div(7) == 0
    if is_dated or @pieces.size <= most_day_lines {
      <line class="grid" x1={x_of(day.first, days)} x2={x_of(day.first, days)} y2={height}/>
    }
    if is_dated {
      <text x={x_of(day.first, days) + 4.0} y={height - 5.0}>{words.day(day.first)}</text>
    }
  }
}

view Frame(title: Str, row: Row, low: Str, high: Str) {
  <text class="row-title" x="4" y={row.top - 8.0}>{title}</text>
  <path class="grid" d="M0 {row.top} H{plot_width} M0 {row.bottom} H{plot_width}"/>
  for (label, y) in [(high, row.top), (low, row.bottom)] key label {
    <text class="axis" class.long={label.size > 5} x={plot_width + 5.0} y={y + 4.0}>{label}</text>
  }
}

// This many arrows fit side by side.
const most_arrows = 36

// Each arrow flies with the wind, and a ring marks a calm.
pub view WindArrows(readings: List<Reading>, days: Span) {
  <text class="row-title" x="4" y="14">"Wind"</text>
  for reading in spaced_out(readings, days.hours.ceil_div(most_arrows)) key reading.hour {
    x = middle_of(reading.hour, days)
    if reading.direction is some(from) {
      size = 0.55 + F64(min(reading.speed, 36)) / 45.0
      <path
        class="arrow"
        d="M0 -8 V8 M-3 4 L0 8 L3 4"
        transform="translate({x} 35) rotate({from}) scale({size})"
      />
    } else {
      <circle class="arrow" cx={x} cy="35" r="2.5"/>
    }
  }
}

pub view Temperatures(readings: List<Reading>, days: Span) {
  live all = readings.map(reading => reading.temperature)
    + readings.filter_map(reading => reading.airfield?.temperature)
  live row = Row {
    top: 76.0,
    bottom: 160.0,
    low: (@all.min() else 0).floor_div(10) * 10,
    high: (@all.max() else 0).floor_div(10) * 10 + 10,
  }

  <Frame title="Temperature, °C" row={@row} low="{@row.low / 10}" high="{@row.high / 10}"/>

  airfield = line(readings, days, @row, reading => reading.airfield?.temperature)

  if not airfield.is_empty() { <path class="airfield" d={airfield}/> }
  <path class="garden" d={line(readings, days, @row, reading => reading.temperature)}/>
}

pub view RainBars(readings: List<Reading>, days: Span) {
  live wet = readings.filter(reading => reading.is_known_wet())
  live most = max((@wet.map(reading => reading.tips).max() else 0).ceil_div(5), 2)
  live row = Row { top: rain_top, bottom: rain_bottom, low: 0, high: 5 * @most }

  <Frame title="Rain, mm an hour" row={@row} low="0" high="{@most}"/>
  for reading in @wet key reading.hour {
    <rect
      class="bar rain-{rain_band(reading.tips)}"
      x={x_of(reading.hour, days)}
      width={0.88 * plot_width / F64(days.hours)}
      y={@row.y(reading.tips)}
      height={@row.bottom - @row.y(reading.tips)}
    />
  }
}

// The rain plot's part of a reading whose rain isn't timed. Its hour is grey in this row alone,
// since its wind and temperature are known. Its tips have no hour, and so no bar.
pub view UnknownRain(reading: Reading, days: Span) {
  span = unknown_rain(reading) else return

  if days.has(reading.hour) {
    left = x_of(reading.hour, days)
    <rect
      class="unknown-rain"
      x={left}
      width={x_of(reading.hour + 1, days) - left}
      y={rain_top}
      height={rain_bottom - rain_top}
    />
  }
  if reading.tips > 0 {
    <RainLabel
      class="recovered"
      label={words.millimetres(reading.tips)}
      span={span.overlap(days)}
      days={days}
    />
  }
}

// Hours outside the record are blank, which in the rain plot would pass for dry.
pub view Outside(record: Span, days: Span) {
  live before = Span { first: days.first, hours: record.first - days.first }
  live after = Span { first: record.end(), hours: days.end() - record.end() }

  <RainLabel class="outside" label="no log" span={@before} days={days}/>
  <RainLabel class="outside" label="no log" span={@after} days={days}/>
}

// Writes across some hours of the rain plot, if there are any.
view RainLabel(label: Str, span: Span, days: Span, ...text) {
  (from, to) = (x_of(span.first, days), x_of(span.end(), days))
  (x, y) = ((from + to) / 2.0, (rain_top + rain_bottom) / 2.0)

  if span.hours > 0 {
    <text x={x} y={y} transform={if to - from < amount_width { "rotate(-90 {x} {y})" }} ...>
      {label}
    </text>
  }
}

pub view Counter(readings: List<Reading>, days: Span) {
  live counts = readings.map(reading => Int(reading.counter))
  live low = @counts.min() else 0
  live row = Row {
    top: 298.0,
    bottom: 344.0,
    low: @low,
    high: max(@counts.max() else 0, @low + 10),
  }

  <Frame title="The bucket’s counter, in tips" row={@row} low="{@row.low}" high="{@row.high}"/>
  <path class="counter" d={line(readings, days, @row, reading => reading.counter)}/>
  for reading in readings.filter(reading => reading.was_reset) key reading.hour {
    <path class="reset" d="M{middle_of(reading.hour, days)} {@row.top + 5.0} l-5 -8 h10 z"/>
  }
}
