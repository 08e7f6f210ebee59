// Which few days the close-up shows.
import ./rules/spans { Span }
import ./station

pub type Subject = day | storm | hot_spell | fault

pub data Focus { subject: Subject, span: Span }

// A choice is only good for the record that it was made in.
var chosen: (station.Record, Focus)? = none

// Until the person chooses, it follows the largest of the selected storms.
pub live current = if @chosen is some((record, focus)) and record == station.record {
  focus
} else {
  largest_storm()
}

pub live days = @current.span.with_days_around(station.extent)

fn largest_storm() -> Focus {
  storm =
    station.selected_storms.min_by(storm => -storm.tips) else return day_of(station.extent.first)
  Focus { subject: :storm, span: Span { first: storm.began, hours: storm.hours } }
}

pub fn day_of(hour: Int) -> Focus {
  Focus { subject: :day, span: station.extent.nearest_day(hour) }
}

pub fn look_at(focus: Focus) { @chosen = (station.record, focus) }

pub fn open(focus: Focus) {
  look_at(focus)
  Window.scroll_into_view("close-up")
}

pub fn step_days(count: Int) { look_at(day_of(@current.span.first + 24 * count)) }
