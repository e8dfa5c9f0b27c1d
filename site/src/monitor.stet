// The director's monitor, which shows what the camera sees just now.
import ./frame { Frame }
import ./session

pub view Monitor() {
  live day = session.day
  live light = @day.fortune.sky().spell_at(@day.now, is_indoors: @day.setup.is_indoors)?.light

  <figure class="monitor" aria-label="Monitor">
    <Frame setup={@day.setup} shot={@day.on_camera} light={@light} time={@day.now}/>
    <figcaption>
      if @day.on_camera is some(shot) {
        <span>"{shot.slate()} · {shot.title}"</span>
      } else {
        <span>"Standing by"</span>
      }
      <span>"Camera {@day.setup.label} · {@light?.label else "too dark"}"</span>
    </figcaption>
  </figure>
}
