// Small fixtures for the rules' tests.
import ./footage { Footage, Stars, Take }
import ./fortune { Fortune, Weather }
import ./hours { Span }
import ./outlook { Outlook }
import ./proposal { Proposal }
import ./script { OptionalShot, Scene, Shot }
import ./sky { Light, Sky }
import ./status { status }

pub const optional_shots: List<OptionalShot> = Shot.all.filter_map(shot => OptionalShot.of(shot))

// The weathers take turns, so that any run of seeds tries them all.
pub fn fortune_for(seed: Int) -> Fortune { Fortune { weather: Weather.all[seed % 3], seed } }

pub fn good(shot: Shot, light: Light, stars: Stars = 2) -> Take {
  Take { shot, span: Span { from: 600, to: 610 }, outcome: :usable(light, stars) }
}

// The camera faces the sea, makeup is on time, and the light flips at each of `changes`.
pub fn outlook_at(now: Int, takes: List<Take> = [], changes: List<Int> = []) -> Outlook {
  Outlook {
    now,
    setup: :sea,
    on_camera: none,
    footage: Footage { takes },
    dropped: [],
    makeup: Map(),
    forecast: Sky(changes),
  }
}

pub fn before_lunch(outlook: Outlook) -> Outlook { Outlook { ..outlook, owes_lunch: true } }

pub fn favoring(favorite: OptionalShot, outlook: Outlook) -> Outlook {
  Outlook { ..outlook, footage: Footage { ..outlook.footage, favorite } }
}

pub fn only(scenes: [Scene], outlook: Outlook) -> Outlook {
  Outlook { ..outlook, dropped: Shot.all.filter(shot => not scenes.has(shot.scene)) }
}

// Whether the page would show the favorite in the order, or as in the can.
pub fn shows_favorite(proposal: Proposal) -> Bool {
  favorite = proposal.outlook.footage.favorite else return false
  proposal.shots().has(favorite) or status(favorite, proposal) is :in_the_can(_)
}
