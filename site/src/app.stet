import icons { Icon }
import widgets/tooltips
import ./calls { Calls, News }
import ./edit_bench { EditBench }
import ./hours { clock, duration, sunset }
import ./monitor { Monitor }
import ./screening { Screening }
import ./session
import ./shot_card { OpenCard }
import ./stripboard { Stripboard }
import ./timeline { Timeline }
import ./wrap_report { CameraReport, WrapReport }

view Page() {
  <main class="desk dark">
    <Masthead/>
    <Timeline/>
    <section class="floor" aria-label="On the set">
      if session.day.is_wrapped {
        <Screening/>
        <WrapReport/>
      } else {
        <Monitor/>
        <News/>
        <Calls/>
      }
    </section>
    if session.day.is_wrapped { <CameraReport/> } else { <Stripboard/> }
    <EditBench/>
    <OpenCard/>
    <tooltips.Tooltips/>
  </main>
}

view Masthead() {
  live now = session.day.now

  <header class="masthead">
    <hgroup>
      <h1>"Making the Shooting Day"</h1>
      <p>"On location with " <cite>"The Last Keeper"</cite></p>
    </hgroup>
    <p class="time">
      <strong class="clock">{clock(@now)}</strong>
      <span class="daylight">
        if @now < sunset { "{duration(sunset - @now)} to sunset" } else { "The sun has set" }
      </span>
    </p>
    <div class="tools">
      <button class="ghost" disabled={session.journal.entries.is_empty()} on.click={session.undo()}>
        <Icon name={icons.undo_2}/>"Undo"
      </button>
    </div>
  </header>
}
