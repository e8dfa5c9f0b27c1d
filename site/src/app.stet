import icons { Icon }
import widgets/shortcuts
import widgets/tooltips
import ./calls { Calls, News }
import ./commands { carry_out, close_overlay }
import ./edit_bench { EditBench }
import ./help { Help }
import ./hours { clock, duration, sunset }
import ./monitor { Monitor }
import ./new_day { NewDay }
import ./screening { Screening }
import ./session
import ./shot_card { OpenCard }
import ./stripboard { Stripboard }
import ./timeline { Timeline }
import ./wrap_report { CameraReport, WrapReport }

view Page() {
  var listener = shortcuts.Listener()

  <main
    class="desk dark"
    on.keydown={if @listener.press(event, commands.available) is some(it) { carry_out(it) }}
  >
    <Masthead/>
    <Timeline/>
    <section class="floor" aria-label="On the set">
      if session.day.is_wrapped {
        <Screening/>
        <WrapReport/>
      } else {
        <Monitor/>
        <News/>
        <Calls/>
      }
    </section>
    if session.day.is_wrapped { <CameraReport/> } else { <Stripboard/> }
    <EditBench/>
    <OpenCard/>
    if commands.overlay == :help { <Help on.close={close_overlay()}/> }
    if commands.overlay == :new_day { <NewDay on.close={close_overlay()}/> }
    <tooltips.Tooltips/>
  </main>
}

view Masthead() {
  live now = session.day.now
  live fortune = session.day.fortune

  <header class="masthead">
    <hgroup>
      <h1>"Making the Shooting Day"</h1>
      <p><cite>"The Last Keeper"</cite> " · Day {@fortune.seed} · {@fortune.weather.label}"</p>
    </hgroup>
    <p class="time">
      <strong class="clock">{clock(@now)}</strong>
      <span class="daylight">
        if @now < sunset { "{duration(sunset - @now)} to sunset" } else { "The sun has set" }
      </span>
    </p>
    <div class="tools">
      <button class="ghost" disabled={session.journal.entries.is_empty()} on.click={session.undo()}>
        <Icon name={icons.undo_2}/>"Undo"
      </button>
      <button
        class={if session.day.is_wrapped { "" } else { "ghost" }}
        on.click={carry_out(:open(:new_day))}
      >
        <Icon name={icons.sunrise}/>"New day"
      </button>
      <button class="ghost" on.click={carry_out(:open(:help))}>
        <Icon name={icons.info}/>"Help"
      </button>
    </div>
  </header>
}
