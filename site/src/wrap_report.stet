// What takes the place of the calls and the proposed order once the day is over.
import fields
import extra/data_table
import ./footage { Take }
import ./hours { clock, duration }
import ./report { activities, favorite_verdict, minutes_spent, verdict }
import ./script { Scene, Shot }
import ./session
import ./words

pub view WrapReport() {
  live film = session.day.footage.film()

  <h2 class="outcome" tabindex="-1" autofocus>{verdict(session.day)}</h2>
  if favorite_verdict(session.day) is some(text) { <p class="favorite">{text}</p> }
  <dl class="scores">
    <div>
      <dt>"Scenes complete"</dt>
      <dd>"{session.day.footage.complete_scenes()} of {Scene.all.size}"</dd>
    </div>
    <div><dt>"Shots in the cut"</dt><dd>"{@film.size} of {Shot.all.size}"</dd></div>
    <div>
      <dt>"Stars in the cut"</dt><dd>"{session.day.footage.stars()} of {3 * Shot.all.size}"</dd>
    </div>
  </dl>
  <div class="shares" aria-hidden="true">
    for activity in activities(session.day) {
      <div
        class="spent-on-{activity.name}"
        style.flex-grow="{minutes_spent(session.day, activity)}"
      ></div>
    }
  </div>
  <dl class="spent">
    for activity in activities(session.day) {
      <div class="spent-on-{activity.name}">
        <dt>{activity.label}</dt><dd>{duration(minutes_spent(session.day, activity))}</dd>
      </div>
    }
  </dl>
}

pub data TakeRow { time: Text, shot: Text, result: Text }
pub TakeRow is fields.Fields

fn row_for(done: Take) -> TakeRow {
  TakeRow {
    time: clock(done.span.from),
    shot: done.shot.slate(),
    result: words.outcome(done.outcome),
  }
}

pub view CameraReport() {
  live rows = session.day.footage.takes.map(row_for)
  live columns = [
    data_table.column("time", "Time", width: 72),
    data_table.column("shot", "Shot", width: 72),
    data_table.column("result", "Result"),
  ]
  live table = data_table.table(@rows, row => row.time, @columns, is_paged: false)

  <section class="column" aria-labelledby="report-title">
    <header>
      <h2 id="report-title">"Camera report"</h2>
      <p class="report-total">
        "{@rows.size.with_noun("take", "takes")}, wrapped at {clock(session.day.now)}"
      </p>
    </header>
    <data_table.Table
      table={@table}
      label="Takes"
      empty="The camera never rolled."
      cards={false}
      class="takes"
    />
  </section>
}
