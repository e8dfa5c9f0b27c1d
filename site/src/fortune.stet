// Everything that's left to chance: the clouds, the makeup chair and how each take goes. It all
// follows from one seed, so the same day can be played again with different calls.
import random
import ./footage { Mishap, Stars }
import ./hours { crew_call, golden_hour }
import ./script { Actor, Shot }
import ./sky { Sky }

// The forecast can have a change of light this far out, and homes in as the change comes closer.
// Spells are over twice as long as the error, so it never has two changes in the wrong order.
const forecast_error = 15
const forecast_horizon = 90
const shortest_spell = 35

// Each spell lasts from `shortest_spell` up to the number of minutes in its column.
pub table Weather | label: Str   | description: Str                        | longest_sun: Int | longest_cloud: Int {
  fair            | "Fair"       | "Long sunny spells, and the odd cloud." | 220              | 45
  changeable      | "Changeable" | "Sun and cloud take turns all day."     | 100              | 80
  restless        | "Restless"   | "The light seldom holds for long."      | 50               | 45
}

pub data Fortune { weather: Weather, seed: Int }

// How a take goes, as long as the light and the clock allow.
pub data Luck { overrun: Int, mishap: Mishap?, stars: Stars } where overrun >= 0

data Change { time: Int, error: Int }

// Each question has its own stream of random numbers, so asking one never disturbs another.
type Question = clouds | makeup(Actor) | attempt(shot: Shot, number: Int)

fn Fortune.dice(self, question: Question) -> random.Rng {
  random.stream(@seed, match question {
    :clouds => 0
    :makeup(actor) => 1 + Int(actor)
    :attempt(shot, number) => 100 * number + Int(shot)
  })
}

fn Fortune.changes(self) -> List<Change> {
  var dice = @dice(:clouds), changes = List<Change>(), time = crew_call
  loop {
    is_sunny = changes.size % 2 == 0
    longest = if is_sunny { @weather.longest_sun } else { @weather.longest_cloud }
    time += dice.between(shortest_spell, longest)
    if time >= golden_hour - forecast_error { return changes }
    changes.push(Change { time, error: dice.between(-forecast_error, forecast_error) })
  }
}

// The sky as it really turns out.
pub fn Fortune.sky(self) -> Sky { Sky(@changes().map(change => change.time)) }

// The sky as it looks at `now`, which is exact about the past and a guess about the future.
pub fn Fortune.forecast(self, now: Int) -> Sky {
  Sky(@changes().map(change => {
    distance = (change.time - now).clamp(0, forecast_horizon)
    change.time + change.error * distance / forecast_horizon
  }))
}

// Unlike the clouds and the takes, this is known from the crew call, so no plan has to guess it.
pub fn Fortune.makeup_ends(self, actor: Actor) -> Int {
  claim result >= actor.due

  var dice = @dice(:makeup(actor))
  if dice.chance(0.4) { actor.due } else { actor.due + 5 * dice.between(1, 6) }
}

// `number` counts from 1. Later takes go better, as everyone finds their marks.
pub fn Fortune.luck(self, shot: Shot, number: Int) -> Luck {
  var dice = @dice(:attempt(shot, number))
  overrun = if dice.chance(0.45) { dice.between(1, shot.minutes) } else { 0 }
  is_spoiled = dice.chance(if number == 1 { 0.3 } else { 0.15 })
  mishap = if is_spoiled { dice.choice(likely_mishaps(shot)) } else { none }
  Luck { overrun, mishap, stars: stars_for(dice.below(10) + min(number, 4)) }
}

table stars_for(score: Int) -> Stars {
  0..=2 => 1
  3..=7 => 2
  else  => 3
}

fn likely_mishaps(shot: Shot) -> List<Mishap> {
  var mishaps: List<Mishap> = [:focus]
  if not shot.cast.is_empty() { mishaps.extend([:fluffed, :boom, :plane]) }
  if not shot.setup.is_indoors { mishaps.push(:gull) }
  mishaps
}
