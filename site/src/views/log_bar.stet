// The buttons for logs and their files, and what the page has to say about them.
import icons { Icon }
import uploads
import widgets/menus
import ../own_log
import ../rules/log_file { Column }
import ../station

pub view LogBar() {
  <section class="log-bar" aria-label="Logs">
    <div class="log-buttons">
      <uploads.FileButton class="small" accept=".csv,text/csv" multiple={false} on.files={own_log.open_first(value)}>
        <Icon name={icons.folder_open}/>"Open a log"
      </uploads.FileButton>
      <FormHelp/>
      <button class="ghost small" on.click={station.save_log()}>
        <Icon name={icons.download}/>"Save this log"
      </button>
      <p class="note wide-only">"Choose or drop your own station’s CSV file. It never leaves this browser."</p>
    </div>
    if own_log.complaint is some(complaint) {
      <div id="complaint" class="alert danger">
        <p role="alert">{complaint}</p>
        <button class="ghost icon small" aria-label="Dismiss" on.click={own_log.dismiss_complaint()}>
          <Icon name={icons.x}/>
        </button>
      </div>
    }
    if station.is_log_missing {
      <p class="alert warning" role="status">"This browser has no log, so this is invented record 1."</p>
    }
  </section>
}

view FormHelp() {
  <menus.Popover class="ghost small" popup_label="The form of a log" popup_class="log-form">
    view label() { <Icon name={icons.info}/>"What’s in a log?" }
    <p>
      "A log is a CSV file with a line for each hour, within ten calendar years. It never leaves this browser. "
      "Its header names these columns, in any order, and any others are ignored."
    </p>
    <dl>
      for column in Column.all {
        <dt><code>{column.name}</code></dt>
        <dd>{column.holds}</dd>
      }
    </dl>
    <p>
      "The airfield’s columns are optional, but give both or neither. A calm’s direction may be empty. "
      "Lines go in order of time, and hours that are missing between them are outages."
    </p>
  </menus.Popover>
}
