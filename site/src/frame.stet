// One frame of the film: some scenery and a shot's cast, through the shot's lens and in some light.
import ./figures { Figure, Property }
import ./hours { at }
import ./scenery { Scenery }
import ./script { Actor, Framing, Setup, Shot }
import ./sky { Light }

// `zoom` enlarges the scenery, and `size` the actors, whose faces are `spacing` apart at
// `eye_line`.
data Lens { zoom: F64, size: F64, eye_line: F64, spacing: F64 }

table lens(framing: Framing, is_indoors: Bool) -> Lens {
  :wide   | false => Lens { zoom: 1.0, size: 0.72, eye_line: 146.0, spacing: 40.0 }
  :wide   | true  => Lens { zoom: 1.0, size: 1.15, eye_line: 104.0, spacing: 50.0 }
  :medium | _     => Lens { zoom: 1.2, size: 2.3, eye_line: 92.0, spacing: 140.0 }
  _       | _     => Lens { zoom: 1.7, size: 4.8, eye_line: 108.0, spacing: 200.0 }
}

// A shot as it looks at a typical moment of this light.
pub view Still(shot: Shot, light: Light) {
  <Frame
    setup={shot.setup}
    shot={shot}
    light={light}
    time={if light == :golden { at(18, 0) } else { at(12, 0) }}
  />
}

// With no light it's dusk, and with no shot the frame is empty.
pub view Frame(setup: Setup, shot: Shot?, light: Light?, time: Int) {
  framing = shot?.framing else :wide
  through = lens(framing, setup.is_indoors)

  <svg class="frame lit-by-{light?.name else "dusk"}" viewBox="0 0 480 240" aria-hidden="true">
    <g class="scenery" class.soft={framing is :close | :insert(_)} style.scale="{through.zoom}">
      <Scenery setup={setup} time={time}/>
    </g>
    if framing is :insert(prop) {
      <g transform="translate(240 116)"><Property prop={prop}/></g>
    }
    if shot is some(staged) { <Cast actors={staged.cast} through={through}/> }
    <rect class="grade" width="480" height="240"/>
  </svg>
}

view Cast(actors: [Actor], through: Lens) {
  for i, actor in actors key actor {
    x = 220.0 + (F64(i) - F64(actors.size - 1) / 2.0) * through.spacing
    // A child who shares the frame stands on the same ground as the adults.
    size = through.size * if actor == :pip and actors.size > 1 { 0.76 } else { 1.0 }
    y = through.eye_line + 100.0 * (through.size - size)
    <g class="actor" transform="translate({x} {y}) scale({size})"><Figure actor={actor}/></g>
  }
}
