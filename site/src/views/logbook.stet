// The tables of storms, of hours that probably read high, and of the logger's faults.
import extra/data_table { Query, column }
import extra/data_table/pagination { Pagination }
import widgets/tabs
import ../focus { Focus, Subject }
import ../rules/events { FaultKind, StormEvent }
import ../rules/spans { Span }
import ../rules/storms { dry_gap }
import ../station
import ./words

table Book   | title: Str {
  storms     | "Storms"
  hot_spells | "Calm, sunny spells"
  faults     | "Outages and resets"
}

const first_page = Query { page_size: 8 }

pub view Logbook() {
  var book = Book.storms

  <section class="logbook panel">
    <tabs.Tabs
      id="book"
      aria-label="Logbook"
      items={Book.all}
      selected={@book}
      on.select={@book = value}
    >
      view label(choice) { {choice.title} }
    </tabs.Tabs>
    <tabs.Panel id="book">
      match @book {
        :storms => <Storms/>
        :hot_spells => <HotSpells/>
        :faults => <Faults/>
      }
    </tabs.Panel>
  </section>
}

view Storms() {
  var query = first_page

  task return_to_first_page {
    restart on station.record, station.selection

    @query = @query.with_page(1)
  }

  live rows = station.selected_storms
  live columns = [
    column("began", "Began"),
    column("hours", "Lasted"),
    column("tips", "Rain"),
    column("selected_tips", "Selected"),
    column("wind", "From"),
  ]
  live table = data_table.table(
    @rows,
    row => "{row.began}",
    @columns,
    @query,
    default_sort: "-tips",
    on.query: @query = value,
  )
  live tips = @rows.sum(row => row.tips)

  <p class="note">
    "{words.count(@rows.size, "storm")} in or partly in the selection, with {words.count(@tips, "tip")} of the bucket "
    "or {words.millimetres(@tips)} in all. A storm ends after {dry_gap} dry hours."
  </p>
  <data_table.Table
    table={@table}
    label="Storms"
    empty="No rain is known to have fallen in the selected hours."
    cards={false}
  >
    view cell(row, field) {
      match field {
        "began" => <Began subject={:storm} first={row.began} hours={row.hours}/>
        "hours" => "{row.hours} h"
        "tips" => {
          <Caveat storm={row}/>
          <b class="total">{words.millimetres(row.tips)}</b>
        }
        "selected_tips" => "{words.millimetres(row.selected_tips)}"
        else => if row.wind is some(angle) {
          {words.compass_point(angle)}
        } else {
          <span class="muted">"unclear"</span>
        }
      }
    }
  </data_table.Table>
  <Pager page={@table.page_number} count={@table.page_count} query={edit @query}/>
}

view Caveat(storm: StormEvent) {
  if storm.has_outage { <span class="badge">"outage"</span> " " }
  if storm.has_reset { <span class="badge danger">"reset"</span> " " }
}

view HotSpells() {
  var query = first_page

  task return_to_first_page {
    restart on station.record, station.selection

    @query = @query.with_page(1)
  }

  live rows = events.hot_spells(station.readings, station.selection)
  live columns = [
    column("began", "Began"),
    column("hours", "Lasted"),
    column("peak", "Highest reading"),
    column("excess", "Above the airfield"),
  ].filter(shown => station.has_airfield or shown.field != "excess")
  live table = data_table.table(
    @rows,
    row => "{row.began}",
    @columns,
    @query,
    default_sort: if station.has_airfield { "-excess" } else { "-peak" },
    on.query: @query = value,
  )
  live if_empty = if station.selection.arc(:direction) is none {
    "None of the selected hours was calm and sunny."
  } else {
    "Calm hours have no direction, so clear the wind rose to see them."
  }

  <p class="note">
    "With sun on its shield and no wind to cool it, the thermometer probably reads high."
  </p>
  <data_table.Table table={@table} label="Calm, sunny spells" empty={@if_empty} cards={false}>
    view cell(row, field) {
      match field {
        "began" => <Began subject={:hot_spell} first={row.began} hours={row.hours}/>
        "hours" => "{row.hours} h"
        "peak" => "{words.tenths(row.peak)} °C"
        else => if row.excess is some(excess) { "{words.tenths(excess)} °C" }
      }
    }
  </data_table.Table>
  <Pager page={@table.page_number} count={@table.page_count} query={edit @query}/>
}

pub table fault_name(kind: FaultKind) -> Str {
  :outage           => "Outage"
  :reset            => "Counter reset"
  :outage_and_reset => "Outage and reset"
}

view Faults() {
  var query = first_page

  task return_to_first_page {
    restart on station.record

    @query = @query.with_page(1)
  }

  live rows = events.faults(station.readings)
  live columns = [
    column("began", "Began"),
    column("kind", "Fault"),
    column("hours", "Lasted"),
    column("tips", "Rain recovered"),
  ]
  live table = data_table.table(
    @rows,
    row => "{row.began}",
    @columns,
    @query,
    default_sort: "began",
    on.query: @query = value,
  )

  <p class="note">
    "For the whole record. Rain from an outage counts in its storm, but on no dial."
  </p>
  <data_table.Table
    table={@table}
    label="Outages and resets"
    empty="The logger never failed."
    cards={false}
  >
    view cell(row, field) {
      match field {
        "began" => <Began subject={:fault} first={row.began} hours={row.hours_until_known()}/>
        "kind" => "{fault_name(row.kind)}"
        "hours" => if row.kind == :reset { "–" } else { "{row.hours} h" }
        else => "{words.millimetres(row.tips)}"
      }
    }
  </data_table.Table>
  <Pager page={@table.page_number} count={@table.page_count} query={edit @query}/>
}

// A row's first cell, which opens it in the close-up.
view Began(subject: Subject, first: Int, hours: Int) {
  live own = Focus { subject, span: Span { first, hours } }

  <button
    class="plain row-link"
    aria-current={if focus.current == @own { "true" }}
    on.click={focus.open(@own)}
  >
    "{words.date(first)}, {words.clock(first)}"
  </button>
}

view Pager(page: Size, count: Size, edit query: Query) {
  if count > 1 {
    <Pagination page={page} page_count={count} on.change={@query = @query.with_page(value)}/>
  }
}
