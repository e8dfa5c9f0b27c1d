// Asks which day to shoot next.
import icons { Icon }
import widgets/dialog
import ./fortune { Fortune, Weather }
import ./session

pub view NewDay(on.close) {
  var weather = session.day.fortune.weather
  var seed: Int? = session.day.fortune.seed
  var has_lunch = session.day.has_lunch

  fn start() {
    session.start(Fortune { weather: @weather, seed: @seed else return }, @has_lunch)
    on.close()
  }

  <dialog.Dialog aria-label="Start a day" on.close={on.close()}>
    <form on.submit={start()}>
      <h2>"Start a day"</h2>
      <label>
        "Weather"
        <select aria-label="Weather" value={edit @weather}>
          for kind in Weather.all { <option value={kind.name}>{kind.label}</option> }
        </select>
        <small>{@weather.description}</small>
      </label>
      <label>
        "Day number"
        <span class="input">
          <input aria-label="Day number" inputmode="numeric" value={edit @seed}/>
          <button type="button" class="ghost" on.click={@seed = 1 + Random.below(9999)}>
            <Icon name={icons.dices}/>"Shuffle"
          </button>
        </span>
        <small>
          "Keep the number to face the same clouds and takes again, or change it for new ones."
        </small>
      </label>
      <label><input type="checkbox" checked={edit @has_lunch}/>"Lunch break"</label>
      if not session.journal.entries.is_empty() {
        <p class="muted">"This replaces the day that you've shot so far."</p>
      }
      <footer>
        <button type="button" on.click={on.close()}>"Cancel"</button>
        <button class="primary" disabled={@seed is none}>"Call the crew"</button>
      </footer>
    </form>
  </dialog.Dialog>
}
