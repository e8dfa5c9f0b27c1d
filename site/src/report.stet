// The figures for the end of the day.
import ./day { Day }
import ./hours { crew_call }
import ./script { Scene }

pub table Activity | label: Str {
  usable_takes     | "Good takes"
  spoiled_takes    | "Bad takes"
  rigging          | "Setting up"
  waiting          | "Waiting"
  lunch            | "Lunch"
}

pub fn activities(day: Day) -> List<Activity> {
  Activity.all.filter(it => it != :lunch or day.has_lunch)
}

pub fn minutes_spent(day: Day, activity: Activity) -> Int {
  usable = day.footage.takes.filter(it => it.outcome is :usable(_, _)).sum(it => it.span.minutes())
  rolling = day.footage.takes.sum(it => it.span.minutes())
  rigging = day.rigging.sum(it => it.span.minutes())
  lunch = day.lunch?.minutes() else 0
  match activity {
    :usable_takes => usable
    :spoiled_takes => rolling - usable
    :rigging => rigging
    :waiting => day.now - crew_call - rolling - rigging - lunch
    :lunch => lunch
  }
}

pub fn verdict(day: Day) -> Text {
  complete = day.footage.complete_scenes()
  if complete == Scene.all.size { return "You made the day. Every scene cuts together." }
  if complete == 0 {
    return "The editor has nothing to cut. There's always tomorrow."
  }

  "{(Scene.all.size - complete).with_noun("scene", "scenes")} will need another day."
}

// It's none if there's no favorite.
pub fn favorite_verdict(day: Day) -> Text? {
  favorite = try day.footage.favorite
  verb = if day.footage.is_favorite_in_cut() { "is" } else { "isn't" }
  "The director's favorite, {favorite.slate()}, {verb} in the cut."
}
