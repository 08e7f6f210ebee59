// The tables of storms, of hours that probably read high, and of the logger's faults.
import fields { Fields }
import extra/data_table { Column, Query, column }
import extra/data_table/pagination { Pagination }
import widgets/tabs
import ../focus { Focus, Subject }
import ../rules/events { FaultKind, StormEvent }
import ../rules/spans { Span }
import ../rules/storms { dry_gap }
import ../station
import ./words

// The faults are the whole record's, so a new selection leaves their rows and their page alone.
table Book   | title: Str           | follows_selection: Bool {
  storms     | "Storms"             | true
  hot_spells | "Calm, sunny spells" | true
  faults     | "Outages and resets" | false
}

pub view Logbook() {
  var book = Book.storms

  <section class="logbook panel">
    <tabs.Tabs
      id="book"
      aria-label="Logbook"
      items={Book.all}
      selected={@book}
      on.select={@book = value}
    >
      view label(choice) { {choice.title} }
    </tabs.Tabs>
    <tabs.Panel id="book">
      match @book {
        :storms => <StormTable/>
        :hot_spells => <HotSpellTable/>
        :faults => <FaultTable/>
      }
    </tabs.Panel>
  </section>
}

// A book's rows, a page at a time. No two of them begin in the same hour.
view BookTable<T: Fields + Owned + Copy>(
  book: Book,
  rows: List<T>,
  began: fn(T) -> Int,
  columns: List<Column>,
  default_sort: Str,
  empty: Str,
  cell: view(T, Text),
) {
  var query = Query { page_size: 8 }

  task return_to_first_page {
    restart on station.record, if book.follows_selection { some(station.selection) } else { none }

    @query = @query.with_page(1)
  }

  live table = data_table.table(
    rows,
    row => "{began(row)}",
    columns,
    @query,
    default_sort: default_sort,
    on.query: @query = value,
  )

  <data_table.Table table={@table} label={book.title} empty={empty} cards={false} cell={cell}/>
  if @table.page_count > 1 {
    <Pagination
      page={@table.page_number}
      page_count={@table.page_count}
      on.change={@query = @query.with_page(value)}
    />
  }
}

view StormTable() {
  live rows = station.selected_storms
  live columns = [
    column("began", "Began"),
    column("hours", "Lasted"),
    column("tips", "Rain"),
    column("selected_tips", "Selected"),
    column("wind", "From"),
  ]
  live tips = @rows.sum(row => row.tips)

  <p class="note">
    "{words.count(@rows.size, "storm")} in or partly in the selection, with {words.count(@tips, "tip")} of the bucket "
    "or {words.millimetres(@tips)} in all. A storm ends after {dry_gap} dry hours."
  </p>
  <BookTable
    book={:storms}
    rows={@rows}
    began={row => row.began}
    columns={@columns}
    default_sort="-tips"
    empty="No rain is known to have fallen in the selected hours."
  >
    view cell(row, field) {
      match field {
        "began" => <Began subject={:storm} first={row.began} hours={row.hours}/>
        "hours" => "{row.hours} h"
        "tips" => {
          <Caveat storm={row}/>
          <b class="total">{words.millimetres(row.tips)}</b>
        }
        "selected_tips" => "{words.millimetres(row.selected_tips)}"
        else => if row.wind is some(angle) {
          {words.compass_point(angle)}
        } else {
          <span class="muted">"unclear"</span>
        }
      }
    }
  </BookTable>
}

view Caveat(storm: StormEvent) {
  if storm.has_outage { <span class="badge">"outage"</span> " " }
  if storm.has_reset { <span class="badge danger">"reset"</span> " " }
}

view HotSpellTable() {
  live rows = events.hot_spells(station.readings, station.selection)
  live columns = [
    column("began", "Began"),
    column("hours", "Lasted"),
    column("peak", "Highest reading"),
    column("excess", "Above the airfield"),
  ].filter(shown => station.has_airfield or shown.field != "excess")
  live if_empty = if station.selection.arc(:direction) is none {
    "None of the selected hours was calm and sunny."
  } else {
    "Calm hours have no direction, so clear the wind rose to see them."
  }

  <p class="note">
    "With sun on its shield and no wind to cool it, the thermometer probably reads high."
  </p>
  <BookTable
    book={:hot_spells}
    rows={@rows}
    began={row => row.began}
    columns={@columns}
    default_sort={if station.has_airfield { "-excess" } else { "-peak" }}
    empty={@if_empty}
  >
    view cell(row, field) {
      match field {
        "began" => <Began subject={:hot_spell} first={row.began} hours={row.hours}/>
        "hours" => "{row.hours} h"
        "peak" => "{words.tenths(row.peak)} °C"
        else => if row.excess is some(excess) { "{words.tenths(excess)} °C" }
      }
    }
  </BookTable>
}

pub table fault_name(kind: FaultKind) -> Str {
  :outage           => "Outage"
  :reset            => "Counter reset"
  :outage_and_reset => "Outage and reset"
}

view FaultTable() {
  live rows = events.faults(station.readings)
  live columns = [
    column("began", "Began"),
    column("kind", "Fault"),
    column("hours", "Lasted"),
    column("tips", "Rain recovered"),
  ]

  <p class="note">
    "For the whole record. Rain from an outage counts in its storm, but on no dial."
  </p>
  <BookTable
    book={:faults}
    rows={@rows}
    began={row => row.began}
    columns={@columns}
    default_sort="began"
    empty="The logger never failed."
  >
    view cell(row, field) {
      match field {
        "began" => <Began subject={:fault} first={row.began} hours={row.hours_until_known()}/>
        "kind" => "{fault_name(row.kind)}"
        "hours" => if row.kind == :reset { "–" } else { "{row.hours} h" }
        else => "{words.millimetres(row.tips)}"
      }
    }
  </BookTable>
}

// A row's first cell, which opens it in the close-up.
view Began(subject: Subject, first: Int, hours: Int) {
  live own = Focus { subject, span: Span { first, hours } }

  <button
    class="plain row-link"
    aria-current={if focus.current == @own { "true" }}
    on.click={focus.open(@own)}
  >
    "{words.date(first)}, {words.clock(first)}"
  </button>
}
