fn read_query(query: Str) -> Look {
  read(name => {
    for part in (query.strip_prefix("?") else query).split('&') {
      if part.strip_prefix("{name}=") is some(value) { return Text(value) }
    }

    none
  })
}

type Slot = Int where 0 <= it < 36
type HourSlot = Int where 0 <= it < 24

test "a look reads back from its address" (
  record: Source,
  lens: Lens,
  ends: (Slot, Slot),
  hour_ends: (HourSlot, HourSlot)?,
) {
  arc = Dial.season.arc(ends.0, ends.1)
  hours = hour_ends.map(((first, last)) => Dial.hour.arc(first, last))
  for wind in [Wind.any_wind, :calm, :from(arc.turned(7))] {
    look = Look { record, lens, selection: Selection { wind, hours, season: arc } }
    expect read_query("{write(look)}") == look
  }
}

test "nonsense in an address selects everything" {
  look = read_query("record=0&show=fog&wind=5-36&hours=24-2&season=-1-3")
  expect look == Look { record: :invented(1), lens: :chance, selection: Selection {} }
}
