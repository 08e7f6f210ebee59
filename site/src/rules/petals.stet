// Adds the readings up into the petals and the needle of a dial.
import ./arc { Arc }
import ./average {
  Angle, Arrow, Average, are_inside, neighbours_average_between_them, opposites_give_no_average,
  surplus, unopposed, weightless_arrows_add_nothing,
}
import ./dials { Dial }
import ./lens { Band, Lens, Sample, band_count }
import ./readings { Reading }
import ./selection { Selection }

// `hours` leaves out any that the lens can't measure.
pub data Petal { hours: Size = 0, base: Int = 0, bands: [Int; band_count] = [0; band_count] }

pub fn Petal.amount(self) -> Int { @bands.sum() }

fn Petal.add(edit self, sample: Sample) {
  claim @bands.sum() == (old @bands).sum() + sample.amount and @base == old @base + sample.base
  claim @hours == old @hours + sample.hours

  @hours += sample.hours
  @base += sample.base
  @bands[sample.band] += sample.amount
}

// What the lens reads, counting only the bands from `lowest` up. That's a percentage or a total,
// and it's none if too little was measured.
pub fn Petal.value(self, lens: Lens, lowest: Band = 0) -> F64? {
  claim (result is none) == match lens {
    :chance | :shelter | :heat => @hours < 10 or @base == 0
    :rainfall => @hours == 0
    :wind => false
  }

  if not lens.has_enough(@hours) { return none }
  amount = F64(@bands[lowest..].sum())
  if not lens.is_share() { return amount }
  if @base == 0 { none } else { 100.0 * amount / F64(@base) }
}

// What a reading gives to the petal in one slot, where `others` is the other two dials' selection.
spec fn given(reading: Reading, others: Selection, dial: Dial, slot: Int, lens: Lens) -> Sample {
  is_inside = others.has(reading) and dial.slot_of(reading) == slot
  if is_inside {
    Sample { amount: lens.amount_in(reading), base: lens.base_in(reading) }
  } else {
    Sample { amount: 0 }
  }
}

spec fn adds_up(
  petal: Petal,
  readings: [Reading],
  others: Selection,
  dial: Dial,
  slot: Int,
  lens: Lens,
) -> Bool {
  petal.bands.sum() == readings.sum(reading => given(reading, others, dial, slot, lens).amount)
    and petal.base == readings.sum(reading => given(reading, others, dial, slot, lens).base)
    and petal.hours == readings.count(
      reading => others.has(reading) and dial.slot_of(reading) == slot and lens.can_measure(reading)
    )
}

// A dial is shaped by the other two, and not by its own arc, so that what's outside the arc can
// still be compared with what's inside.
pub fn petals(readings: [Reading], selection: Selection, dial: Dial, lens: Lens) -> List<Petal> {
  claim result.size == dial.slots
  claim every slot in 0..dial.slots {
    adds_up(result[slot], readings, selection.without(dial), dial, slot, lens)
  }

  others = selection.without(dial)
  var found = List.filled(dial.slots, Petal {})
  for at, reading in readings {
    invariant every slot in 0..dial.slots {
      adds_up(found[slot], readings[..at], others, dial, slot, lens)
    }

    if others.has(reading) and dial.slot_of(reading) is some(slot) {
      found[slot].add(lens.sample(reading))
    }
  }

  found
}

// All of the selected readings as one petal.
pub fn total(readings: [Reading], selection: Selection, lens: Lens) -> Petal {
  claim result.hours
    == readings.count(reading => selection.has(reading) and lens.can_measure(reading))
  claim result.bands.sum()
    == readings.sum(reading => if selection.has(reading) { lens.amount_in(reading) } else { 0 })
  claim result.base
    == readings.sum(reading => if selection.has(reading) { lens.base_in(reading) } else { 0 })

  var petal = Petal {}
  for at, reading in readings {
    // Without this, the proof needs a long search.
    invariant petal.base
      == readings[..at].sum(done => if selection.has(done) { lens.base_in(done) } else { 0 })

    if selection.has(reading) { petal.add(lens.sample(reading)) }
  }

  petal
}

// On every tab but Wind, which counts hours, a petal only reads if one of its hours was measured.
pub proof fn no_petal_reads_what_was_never_measured(
  readings: [Reading],
  selection: Selection,
  dial: Dial,
  lens: Lens,
  slot: Int,
) {
  require lens != :wind, 0 <= slot < dial.slots
  claim if petals(readings, selection, dial, lens) returns found {
    if found[slot].value(lens) returns some(_) {
      readings.any(reading => dial.slot_of(reading) == slot and lens.can_measure(reading))
    }
  }
}

// What a reading adds to a needle. One that isn't selected, or isn't on the dial, weighs nothing.
spec fn arrow_of(reading: Reading, selection: Selection, dial: Dial, lens: Lens) -> Arrow {
  angle = dial.angle_of(reading) else return Arrow { angle: 0, weight: 0 }
  Arrow { angle, weight: if selection.has(reading) { lens.amount_in(reading) } else { 0 } }
}

spec fn arrows_of(readings: [Reading], selection: Selection, dial: Dial, lens: Lens) -> [Arrow] {
  readings.map(reading => arrow_of(reading, selection, dial, lens))
}

// Where on a dial the selected readings lie on average, each weighed by what the lens sees in it.
pub fn needle(readings: [Reading], selection: Selection, dial: Dial, lens: Lens) -> Average {
  spec arrows = arrows_of(readings, selection, dial, lens)
  claim result.is_sum_of(arrows)
  claim result.weight == readings.sum(reading => arrow_of(reading, selection, dial, lens).weight)

  // Opposing winds give no needle, whether half of them cancel out or all of them do.
  claim if 2 * unopposed(arrows) <= result.weight { not result.has_angle() } by {
    opposites_give_no_average(result, arrows)
  }

  claim if every angle in 0..180 { surplus(arrows, angle) == 0 } { not result.has_angle() }

  // Readings that keep to one arc get a needle in it, even across north, midnight or New Year.
  claim every from: Angle {
    every width in 0..=118 {
      if result.weight > 0 and are_inside(arrows, from, width) {
        result.has_angle() and result.leads_into(from, width)
      }
    }
  } by {
    neighbours_average_between_them(result, arrows, from, width)
  }

  var average = Average()
  for at, reading in readings {
    invariant average.is_sum_of(arrows[..at])

    weight = lens.sample(reading).amount
    if weight > 0 and selection.has(reading) and dial.angle_of(reading) is some(angle) {
      average.add(angle, weight)
    }
  }

  average
}

// The rose's needle is just what it would be if the calm hours had never been logged.
pub proof fn calms_move_no_needle(readings: [Reading], selection: Selection, lens: Lens) {
  spec windy = readings.filter(reading => reading.speed >= 3)
  claim if needle(readings, selection, :direction, lens) returns with_calms {
    if needle(windy, selection, :direction, lens) returns without { with_calms == without }
  }

  calms_weigh_nothing(readings, selection, lens)
  weightless_arrows_add_nothing(arrows_of(readings, selection, :direction, lens))
  weightless_arrows_add_nothing(arrows_of(windy, selection, :direction, lens))
}

proof fn calms_weigh_nothing(readings: [Reading], selection: Selection, lens: Lens) {
  spec windy = readings.filter(reading => reading.speed >= 3)
  claim arrows_of(readings, selection, :direction, lens).filter(arrow => arrow.weight > 0)
    == arrows_of(windy, selection, :direction, lens).filter(arrow => arrow.weight > 0)

  if readings.size > 0 {
    calms_weigh_nothing(readings[..readings.size - 1], selection, lens)
  }
}

// Wherever a narrow arc is swept, its own dial has a needle that lies inside it, unless there's
// nothing to average.
pub proof fn a_needle_stays_in_its_arc(
  readings: [Reading],
  selection: Selection,
  dial: Dial,
  lens: Lens,
  arc: Arc,
) {
  spec width = arc.length * dial.slot_degrees - 1

  require selection.arc(dial) == arc, width <= 118

  spec from = dial.start_of(arc.first).floor_mod(360)
  claim if needle(readings, selection, dial, lens) returns average {
    average.weight == 0 or (average.has_angle() and average.leads_into(from, width))
  }

  prove are_inside(arrows_of(readings, selection, dial, lens), from, width)
}
