// Every hour of the record: a strip for each year, with days across and hours down.
import ../focus
import ../rules/calendar { date_at, start_of_year }
import ../rules/lens { rain_band }
import ../rules/readings { Reading }
import ../rules/selection { Selection }
import ../rules/spans { Span, readings_in, spans_where, unknown_rain }
import ../station
import ./words

// Every strip has room for a leap year.
const strip_days = 366

// A path that fills the hours of these spans that are in `year`.
fn cells(spans: [Span], year: Span) -> Text {
  var path = ""
  for span in spans {
    for piece in span.by_day() {
      if not year.has(piece.first) { continue }
      path.add("M{(piece.first - year.first) / 24} {piece.first % 24}h1v{piece.hours}h-1z")
    }
  }

  path
}

fn hour_under(event: PointerEvent, year: Span) -> Int {
  day = (F64(strip_days) * event.x / event.width).floor().to_int_clamped(0, year.hours / 24 - 1)
  year.first + 24 * day
}

// The day of a year that the close-up is on, or the nearest to it.
fn day_in(year: Span) -> Int {
  (focus.current.span.first - year.first).clamp(0, year.hours - 1) / 24
}

fn step_through(year: Span, days: Int) {
  focus.look_at(focus.day_of(year.first + 24 * (day_in(year) + days).clamp(0, year.hours / 24 - 1)))
}

pub view Timeline() {
  live first_year = date_at(station.extent.first).year
  live last_year = date_at(station.extent.end() - 1).year
  live has_blanks =
    station.extent.hours < start_of_year(@last_year + 1) - start_of_year(@first_year)

  <section class="timeline panel">
    <header>
      <h2>"Every hour of the record"</h2>
      <p class="note">
        "Days run across and hours run down. What isn’t selected is faded. Click a day to see it close up."
      </p>
    </header>
    <div class="months" aria-hidden="true">
      for number in 1..=12 { <span>{words.month(number)}</span> }
    </div>
    for number in @first_year..=@last_year { <Year number={number}/> }
    <div class="legend">
      <ul>
        if not station.selection.is_everything() {
          <li><i class="selected-dry"></i>"Selected and dry"</li>
        }
        <li><i class="rain-2"></i>"Rain"</li>
        <li><i class="suspect"></i>"Calm and sunny"</li>
        <li><i class="outage"></i>{words.unknown_rain_label(station.readings)}</li>
        if @has_blanks { <li><i class="blank"></i>"Outside the log"</li> }
        <li><i class="key-reset"></i>"Counter reset"</li>
      </ul>
    </div>
  </section>
}

fn hours_left_out(readings: [Reading], selection: Selection) -> List<Span> {
  spans_where(readings, reading => not selection.has(reading))
}

fn selected_dry_hours(readings: [Reading], selection: Selection) -> List<Span> {
  spans_where(readings, reading => reading.timed_tips() == 0 and selection.has(reading))
}

view Year(number: Int) {
  live year = Span {
    first: start_of_year(number),
    hours: start_of_year(number + 1) - start_of_year(number),
  }

  live logged = @year.overlap(station.extent)
  live readings: List<Reading> = readings_in(station.readings, @year)
  live selection = station.selection
  live left_out = hours_left_out(@readings, @selection)

  <div class="year">
    <span>{number}</span>
    <svg
      viewBox="0 0 {strip_days} 24"
      preserveAspectRatio="none"
      role="slider"
      tabindex="0"
      aria-label="The hours of {number}"
      aria-valuemin={@logged.first_day() - @year.first_day()}
      aria-valuemax={@logged.last_day() - @year.first_day()}
      aria-valuenow={day_in(@year)}
      aria-valuetext={words.date(@year.first + 24 * day_in(@year))}
      on.click={focus.open(focus.day_of(hour_under(event, @year)))}
      on.keydown.left.prevent={step_through(@year, -1)}
      on.keydown.right.prevent={step_through(@year, 1)}
    >
      if @logged != @year { <rect class="blank" width={@year.hours / 24} height="24"/> }
      <path class="ground" d={cells([@logged], @year)}/>
      if not @selection.is_everything() {
        <path class="selected-dry" d={cells(selected_dry_hours(@readings, @selection), @year)}/>
      }
      <Weather readings={@readings} year={@year}/>
      <path class="veil" d={cells(@left_out, @year)}/>
      <FaultMarks year={@year}/>
      <Marker days={focus.days} year={@year}/>
    </svg>
  </div>
}

view Weather(readings: List<Reading>, year: Span) {
  for band in 1..=3 {
    wet = spans_where(readings, hour => hour.is_known_wet() and rain_band(hour.tips) == band)
    <path class="rain-{band}" d={cells(wet, year)}/>
  }
  <path class="suspect" d={cells(spans_where(readings, reading => reading.is_suspect()), year)}/>
}

view FaultMarks(year: Span) {
  <path class="outage" d={cells(station.readings.filter_map(unknown_rain), year)}/>
  for reading in readings_in(station.readings, year).filter(reading => reading.was_reset)
      key reading.hour {
    <path class="reset" d="M{(reading.hour - year.first) / 24} 0 m-1 -2.2 h3 l-1.5 2.2 z"/>
  }
}

// Frames the days that the close-up shows.
view Marker(days: Span, year: Span) {
  live from = (max(days.first, year.first) - year.first) / 24
  live to = (min(days.end(), year.end()) - year.first) / 24

  if @from < @to {
    <rect class="marker" x={@from} width={@to - @from} height="24"/>
  }
}
