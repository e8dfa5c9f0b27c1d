import icons { Icon }
import widgets/tooltips
import ./calls { Calls, News }
import ./edit_bench { EditBench }
import ./hours { clock, duration, sunset }
import ./monitor { Monitor }
import ./new_day { NewDay }
import ./screening { Screening }
import ./session
import ./shot_card { OpenCard }
import ./stripboard { Stripboard }
import ./timeline { Timeline }
import ./wrap_report { CameraReport, WrapReport }

view Page() {
  <main class="desk dark">
    <Masthead/>
    <Timeline/>
    <section class="floor" aria-label="On the set">
      if session.day.is_wrapped {
        <Screening/>
        <WrapReport/>
      } else {
        <Monitor/>
        <News/>
        <Calls/>
      }
    </section>
    if session.day.is_wrapped { <CameraReport/> } else { <Stripboard/> }
    <EditBench/>
    <OpenCard/>
    <tooltips.Tooltips/>
  </main>
}

view Masthead() {
  var is_choosing_day = false
  live now = session.day.now
  live fortune = session.day.fortune

  <header class="masthead">
    <hgroup>
      <h1>"Making the Shooting Day"</h1>
      <p><cite>"The Last Keeper"</cite> " · Day {@fortune.seed} · {@fortune.weather.label}"</p>
    </hgroup>
    <p class="time">
      <strong class="clock">{clock(@now)}</strong>
      <span class="daylight">
        if @now < sunset { "{duration(sunset - @now)} to sunset" } else { "The sun has set" }
      </span>
    </p>
    <div class="tools">
      <button class="ghost" disabled={session.journal.entries.is_empty()} on.click={session.undo()}>
        <Icon name={icons.undo_2}/>"Undo"
      </button>
      <button
        class="ghost"
        on.click={
          session.pause()
          @is_choosing_day = true
        }
      >
        <Icon name={icons.sunrise}/>"New day"
      </button>
    </div>
    if @is_choosing_day { <NewDay on.close={@is_choosing_day = false}/> }
  </header>
}
