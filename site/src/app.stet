import icons { Icon }
import uploads
import widgets/tabs
import ./own_log
import ./rules/dials { Dial }
import ./rules/lens { Lens }
import ./rules/selection { Selection }
import ./station
import ./views/close_up { CloseUp }
import ./views/dial { DialPanel }
import ./views/figures { Figures }
import ./views/lenses
import ./views/log_bar { LogBar }
import ./views/logbook { Logbook }
import ./views/questions { Questions }
import ./views/timeline { Timeline }
import ./views/verdict { HunchVerdict }
import ./views/words

view Page() {
  <uploads.DropZone on.files={own_log.open_first(value)}>
    // Record 1 mustn't stand in for a log that's on its way.
    if station.is_log_missing and own_log.keeping == :still_looking {
      <main><p role="status">"Opening your log…"</p></main>
    } else {
      <Dashboard/>
    }
  </uploads.DropZone>
}

fn origin() -> Text {
  if station.record is :invented(number) {
    return "Three years of hourly readings from invented garden no. {number}"
  }

  (first, last) = (words.date(station.extent.first), words.date(station.extent.end() - 1))
  "Hourly readings from {station.log.name}, {first} to {last}"
}

view Dashboard() {
  <main on.keydown.escape={station.cancel_drag()}>
    <hgroup class="masthead">
      <h1>"Backyard Wind and Rain"</h1>
      <p>{origin()}</p>
    </hgroup>
    <HunchVerdict/>
    <LogBar/>
    <Questions/>
    <Instruments/>
    <Figures/>
    <Timeline/>
    <div class="details">
      <Logbook/>
      <CloseUp/>
    </div>
  </main>
}

view Instruments() {
  <div class="instruments panel lens-{station.lens.name}">
    <tabs.Tabs
      id="lens"
      aria-label="What the petals show"
      items={Lens.all}
      selected={station.lens}
      on.select={station.choose_lens(value)}
    >
      view label(lens) { {lenses.title(lens)} }
    </tabs.Tabs>
    <div class="tools">
      <button
        class="ghost small"
        disabled={station.selection.is_everything()}
        on.click={station.select(Selection {})}
      >
        <Icon name={icons.rotate_ccw}/>"Clear all"
      </button>
      <button class="ghost small" on.click={station.invent_another()}>
        <Icon name={icons.dices}/>"Invent another record"
      </button>
    </div>
    <tabs.Panel id="lens">
      <div class="dials">
        for dial in Dial.all { <DialPanel dial={dial}/> }
      </div>
      if station.can_show(station.lens) {
        <Legend lens={station.lens}/>
      } else {
        <p class="legend">
          "{lenses.title(station.lens)} needs the columns airfield_speed and airfield_temperature, which this log doesn’t have."
        </p>
      }
      <p id="dial-help" class="help">
        "Drag round a dial to sweep an arc, then drag its middle or its ends. The rose’s hub picks the calm hours. "
        <span class="key-help">"Keys: ← → turn, ↑ ↓ stretch, Esc clears, and C picks calm."</span>
      </p>
    </tabs.Panel>
  </div>
}

view Legend(lens: Lens) {
  <div class="legend">
    <p>{lenses.explanation(lens)}</p>
    <ul>
      for (band, name) in lenses.bands(lens) key band {
        <li><i class="band-{band}"></i>{name}</li>
      }
      if not lens.has_enough(0) { <li><i class="key-unknown"></i>"Too few hours"</li> }
      <li><i class="key-needle"></i>"Average"</li>
      <li>
        <i class="key-usual"></i>
        if lens.is_share() { "Whole record" } else { "Whole record, shrunk to fit" }
      </li>
    </ul>
  </div>
}
