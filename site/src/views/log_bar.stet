// The buttons for logs and their files, and what the page has to say about them.
import icons { Icon }
import uploads
import widgets/menus
import ../own_log
import ../rules/columns { Column }
import ../rules/log_file { most_lines, most_years }
import ../station
import ./words

fn warning() -> Text? {
  if own_log.keeping == :unkept {
    return "This browser couldn’t keep your log, so it will be gone after a reload."
  }

  if not station.is_log_missing { return none }
  why = if own_log.keeping == :unreadable { "couldn’t read a kept log" } else { "has no log" }
  "This browser {why}, so this is invented record 1."
}

pub view LogBar() {
  <section class="log-bar" aria-label="Logs">
    <div class="log-buttons">
      <uploads.FileButton
        class="small"
        accept=".csv,text/csv"
        multiple={false}
        on.files={own_log.open_first(value)}
      >
        <Icon name={icons.folder_open}/>"Open a log"
      </uploads.FileButton>
      <FormHelp/>
      <button class="ghost small" on.click={station.save_log()}>
        <Icon name={icons.download}/>"Save this log"
      </button>
      if own_log.current is not none and not station.is_own {
        <button class="ghost small" on.click={station.show_record(:own)}>
          <Icon name={icons.file_text}/>"My log"
        </button>
      }
      if own_log.keeping is :kept | :unkept | :unreadable {
        <button class="ghost small" on.click={own_log.forget()}>
          <Icon name={icons.trash_2}/>"Forget my log"
        </button>
      }
      <p class="note wide-only">
        "Choose or drop your own station’s CSV file. It never leaves this browser."
      </p>
    </div>
    if own_log.complaint is some(complaint) {
      <div id="complaint" class="alert danger">
        <p role="alert">{complaint}</p>
        <button
          class="ghost icon small"
          aria-label="Dismiss"
          on.click={own_log.dismiss_complaint()}
        >
          <Icon name={icons.x}/>
        </button>
      </div>
    }
    if warning() is some(text) { <p class="alert warning" role="status">{text}</p> }
  </section>
}

view FormHelp() {
  <menus.Popover class="ghost small" popup_label="The form of a log" popup_class="log-form">
    view label() { <Icon name={icons.info}/>"What’s in a log?" }
    <p>
      "A log is a CSV file with up to {most_lines.with_commas()} lines of readings, "
      "within {words.spelled(most_years)} calendar years. It never leaves this browser. "
      "Its header names these columns, in any order, and any others are ignored. "
      "A quoted cell must close on the line where it opens, even in an ignored column, so a note can’t take two lines."
    </p>
    <dl>
      for column in Column.all {
        <dt><code>{column.name}</code></dt>
        <dd>{column.holds()}</dd>
      }
    </dl>
    <p>
      "The airfield’s columns are optional, but give both or neither. A calm’s direction may be empty. "
      "Lines go in order of time, and hours that are missing between them are outages. "
      "Lines may come more often than hourly. Then each hour’s last line is used, and nothing is averaged. "
      "Its earlier lines are dropped, unless they recorded rain that would be lost."
    </p>
  </menus.Popover>
}
