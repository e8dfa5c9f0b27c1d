import widgets/dialog
import widgets/shortcuts
import ./commands
import ./hours { clock, earliest_lunch, golden_hour, latest_lunch, lunch_minutes, sunset, wrap }
import ./script { Changeover }
import ./session

pub view Help(on.close) {
  <dialog.Dialog class="help" aria-label="How the day works" on.close={on.close()}>
    <h2 tabindex="-1" autofocus>"How the day works"</h2>
    <p>
      <strong>"Get every scene in the can by {clock(wrap)}. "</strong>
      "A scene cuts together once all its essential shots have a good take in the same light. "
      "Sun won't cut with cloud, and scene 6 needs the golden hour, from {clock(golden_hour)} to "
      "{clock(sunset)}. Optional shots and better takes earn more stars."
    </p>
    <p>
      <strong>"Everything costs time. "</strong>
      "Reframing takes {Changeover.reframe.minutes} minutes, turning the camera round takes "
      "{Changeover.relight.minutes}, and moving indoors or out takes {Changeover.move_in.minutes}. "
      "Takes run long, makeup takes time, the clouds don't keep to the forecast, and actors leave on the dot."
    </p>
    if session.day.has_lunch {
      <p>
        <strong>"The crew has to eat. "</strong>
        "Lunch takes {lunch_minutes} minutes, once a day, and begins from {clock(earliest_lunch)} to "
        "{clock(latest_lunch)}. Until then the clock can't pass {clock(latest_lunch)}, and a take that "
        "runs on is cut short. The shot on camera stays ready, but the sky moves on and nobody stays "
        "later, so try to break when you'd be waiting anyway."
      </p>
    }
    <p>
      <strong>"The order is proposed afresh after each call. "</strong>
      "It allows two takes a shot, and marks a shot as tight if there's less room than that. "
      "Solid strips are essential, dashed ones are optional, and their color is their light. "
      "In the edit, amber means proposed for dropping, and red that the light doesn't match. "
      "Choose any shot to see what calling it next would cost."
    </p>
    <p>
      <strong>"Fight for the director's favorite. "</strong>
      "On an optional shot's card, make it the favorite, and it gets a heart. It's planned whenever "
      "there's room, and other optional shots give way to it. Essential shots still come first, "
      "but it's a gamble. A favorite leaves less time to spare, which can cost a scene: without that "
      "time, a scene is more easily lost when takes go wrong."
    </p>
    <shortcuts.Sheet commands={commands.available} class="keys"/>
    <footer><button class="primary" on.click={on.close()}>"Back to the set"</button></footer>
  </dialog.Dialog>
}
