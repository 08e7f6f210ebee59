// The buttons for logs and their files.
import icons { Icon }
import ../station

pub view LogBar() {
  <section id="log-bar" class="log-bar" aria-label="Logs">
    <div class="log-buttons">
      <button class="ghost small" on.click={station.save_log()}>
        <Icon name={icons.download}/>"Save this log"
      </button>
    </div>
  </section>
}
