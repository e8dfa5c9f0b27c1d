import ./footage { Footage, Stars, Take }
import ./hours { Span }
import ./outlook { Outlook }
import ./script { Scene, Shot }
import ./sky { Light, Sky }

pub fn good(shot: Shot, light: Light, stars: Stars = 2) -> Take {
  Take { shot, span: Span { from: 600, to: 610 }, outcome: :usable(light, stars) }
}

// The camera faces the sea, makeup is on time, and the light flips at each of `changes`.
pub fn outlook_at(now: Int, takes: List<Take> = [], changes: List<Int> = []) -> Outlook {
  Outlook {
    now,
    setup: :sea,
    on_camera: none,
    footage: Footage { takes },
    dropped: [],
    makeup: Map(),
    forecast: Sky(changes),
  }
}

pub fn only(scenes: [Scene], outlook: Outlook) -> Outlook {
  Outlook { ..outlook, dropped: Shot.all.filter(shot => not scenes.has(shot.scene)) }
}
