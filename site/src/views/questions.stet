// Questions to start from. Each one sets the lens and the dials so that they answer it.
import ../rules/dials { Dial }
import ../rules/hunch { Quarter }
import ../rules/lens { Lens }
import ../rules/selection { Selection }
import ../station

table Question  | text: Str                            | lens: Lens {
  east_winds    | "When are east winds wet?"           | :chance
  winter_nights | "What brings rain on winter nights?" | :rainfall
  obstacles     | "What blocks the wind?"              | :shelter
  oak           | "Is it the oak’s leaves?"            | :shelter
  thermometer   | "When does it read too warm?"        | :heat
}

fn Question.selection(self) -> Selection {
  match self {
    :east_winds => Selection { wind: :from(Quarter.east.arc()) }
    :winter_nights => Selection { hours: Dial.hour.arc(20, 3), season: Dial.season.arc(33, 5) }
    :obstacles => Selection {}
    :oak => Selection { wind: :from(Dial.direction.arc(15, 18)) }
    :thermometer => Selection { wind: :calm }
  }
}

fn Question.suits_record(self) -> Bool {
  station.can_show(@lens) and not (self == :oak and station.is_own)
}

pub view Questions() {
  <div class="questions" role="group" aria-label="Questions to start from">
    for question in Question.all.filter(question => question.suits_record()) {
      <button
        aria-pressed={station.lens == question.lens and station.selection == question.selection()}
        on.click={station.show(question.lens, question.selection())}
      >
        {question.text}
      </button>
    }
  </div>
}
