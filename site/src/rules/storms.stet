// Groups the rain into storms. Rain is counted in tips of the bucket, so no total is ever rounded.
import ./readings { Reading }

// This many dry hours in a row end a storm.
pub const dry_gap = 6

// `first` and `last` are the positions of the storm's first and last wet readings.
pub data Storm { first: Size, last: Size, tips: Int }

// Rain that turns up after an outage is taken to span all of it.
fn are_apart(earlier: Reading, later: Reading) -> Bool {
  later.earliest_hour() - earlier.hour > dry_gap
}

// A storm begins and ends with rain, and its total is all the tips from one end to the other.
spec fn is_exact(storm: Storm, readings: [Reading]) -> Bool {
  storm.first <= storm.last < readings.size
    and readings[storm.first].tips > 0
    and readings[storm.last].tips > 0
    and storm.tips == readings[storm.first..storm.last + 1].sum(reading => reading.tips)
}

spec fn dry_hours(earlier: Reading, later: Reading) -> Int {
  later.hour - later.missed - earlier.hour - 1
}

// One storm comes after another, with enough dry hours between them.
spec fn follows(earlier: Storm, later: Storm, readings: [Reading]) -> Bool {
  earlier.last < later.first < readings.size
    and dry_hours(readings[earlier.last], readings[later.first]) >= 6
}

// Each wet reading of a storm, after its first, comes soon enough after an earlier one.
spec fn is_unbroken(storm: Storm, readings: [Reading]) -> Bool {
  every later in storm.first + 1..min(storm.last + 1, readings.size) {
    readings[later].tips == 0 or any earlier in storm.first..later {
      readings[earlier].tips > 0 and dry_hours(readings[earlier], readings[later]) < 6
    }
  }
}

pub fn find_storms(readings: [Reading]) -> List<Storm> {
  // No tip is lost, and none is counted twice.
  claim result.sum(storm => storm.tips) == readings.sum(reading => reading.tips)
  claim every storm in result { is_exact(storm, readings) and is_unbroken(storm, readings) }
  claim every i in 1..result.size { follows(result[i - 1], result[i], readings) }

  var storms = List<Storm>()
  for at, reading in readings {
    invariant every storm in storms { is_exact(storm, readings) and storm.last < at }
    invariant every storm in storms { is_unbroken(storm, readings) }
    invariant if storms.last() is some(storm) {
      storm.tips == readings[storm.first..at].sum(since => since.tips)
    }

    if reading.tips == 0 { continue }
    if storms.last() is some(storm) and not are_apart(readings[storm.last], reading) {
      storms[storms.size - 1] = Storm {
        first: storm.first,
        last: at,
        tips: storm.tips + reading.tips,
      }
    } else {
      storms.push(Storm { first: at, last: at, tips: reading.tips })
    }
  }

  storms
}

pub fn Storm.first_hour(self, readings: [Reading]) -> Int { readings[@first].earliest_hour() }

// How long it lasted, with any lulls.
pub fn Storm.hours(self, readings: [Reading]) -> Int {
  readings[@last].hour - @first_hour(readings) + 1
}
