import ./footage { Stars, Take }
import ./hours { Span }
import ./script { Shot }
import ./sky { Light }

pub fn good(shot: Shot, light: Light, stars: Stars = 2) -> Take {
  Take { shot, span: Span { from: 600, to: 610 }, outcome: :usable(light, stars) }
}
