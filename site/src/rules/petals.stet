// Adds the readings up into the petals and the needle of a dial.
import ./average { Average }
import ./dials { Dial }
import ./lens { Band, Lens, Sample, band_count, fewest_hours }
import ./readings { Reading }
import ./selection { Selection }

pub data Petal { hours: Int = 0, base: Int = 0, bands: [Int; band_count] = [0; band_count] }

pub fn Petal.amount(self) -> Int { @bands.sum() }

fn Petal.add(edit self, sample: Sample) {
  claim @bands.sum() == (old @bands).sum() + sample.amount and @base == old @base + sample.base
  claim @hours == old @hours + 1

  @hours += 1
  @base += sample.base
  @bands[sample.band] += sample.amount
}

// What the lens reads, counting only the bands from `lowest` up. That's a percentage or a total,
// and it's none if there's too little to take a share of.
pub fn Petal.value(self, lens: Lens, lowest: Band = 0) -> F64? {
  amount = F64(@bands[lowest..].sum())
  if not lens.is_share() { return amount }
  if @hours < fewest_hours or @base == 0 { none } else { 100.0 * amount / F64(@base) }
}

// What a reading gives to the petal in one slot, where `others` is the other two dials' selection.
spec fn given(reading: Reading, others: Selection, dial: Dial, slot: Int, lens: Lens) -> Sample {
  is_inside = others.has(reading) and dial.slot_of(reading) == slot
  if is_inside { lens.sample(reading) } else { Sample { amount: 0 } }
}

spec fn adds_up(
  petal: Petal,
  readings: [Reading],
  others: Selection,
  dial: Dial,
  slot: Int,
  lens: Lens,
) -> Bool {
  petal.bands.sum() == readings.sum(reading => given(reading, others, dial, slot, lens).amount)
    and petal.base == readings.sum(reading => given(reading, others, dial, slot, lens).base)
    and petal.hours
      == readings.count(reading => others.has(reading) and dial.slot_of(reading) == slot)
}

// A dial is shaped by the other two, and not by its own arc, so that what's outside the arc can
// still be compared with what's inside.
pub fn petals(readings: [Reading], selection: Selection, dial: Dial, lens: Lens) -> List<Petal> {
  claim result.size == dial.slots
  claim every slot in 0..dial.slots {
    adds_up(result[slot], readings, selection.without(dial), dial, slot, lens)
  }

  others = selection.without(dial)
  var found = List.filled(dial.slots, Petal {})
  for at, reading in readings {
    invariant found.size == dial.slots
    invariant every slot in 0..dial.slots {
      adds_up(found[slot], readings[..at], others, dial, slot, lens)
    }

    if others.has(reading) and dial.slot_of(reading) is some(slot) {
      found[slot].add(lens.sample(reading))
    }
  }

  found
}

// All of the selected readings as one petal.
pub fn total(readings: [Reading], selection: Selection, lens: Lens) -> Petal {
  claim result.hours == readings.count(reading => selection.has(reading))
  claim result.bands.sum()
    == readings.sum(reading => if selection.has(reading) { lens.sample(reading).amount } else { 0 })
  claim result.base
    == readings.sum(reading => if selection.has(reading) { lens.sample(reading).base } else { 0 })

  var petal = Petal {}
  for reading in readings {
    if selection.has(reading) { petal.add(lens.sample(reading)) }
  }

  petal
}

// Where on a dial the selected readings lie on average, each weighed by what the lens sees in it.
pub fn needle(readings: [Reading], selection: Selection, dial: Dial, lens: Lens) -> Average {
  var average = Average()
  for reading in readings {
    weight = lens.sample(reading).amount
    if weight > 0 and selection.has(reading) and dial.angle_of(reading) is some(angle) {
      average.add(angle, weight)
    }
  }

  average
}
