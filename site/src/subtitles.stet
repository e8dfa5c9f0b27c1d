// What's said or heard in each shot.
import ./script { Shot }

pub table subtitle(shot: Shot) -> Str {
  :s1a => "Skerry Point, 1961."
  :s1b => "“We're only staying until Sunday.”"
  :s1c => "“Does Grandad live at the very top?”"
  :s1d => "“He never really came down.”"
  :s2a => "“That's a westerly. She'll fly.”"
  :s2b => "“Give her line when she pulls.”"
  :s2c => "(The string hums.)"
  :s2d => "“How do you know when to let go?”"
  :s2e => "“He never taught me that part.”"
  :s3a => "(Three spoons, and the clock.)"
  :s3b => "“Who'll do the light when you're too old?”"
  :s3c => "(The spoons stop.)"
  :s3d => "“Eat your soup.”"
  :s4a => "(A gate creaks.)"
  :s4b => "“The Board requires a keeper under seventy.”"
  :s4c => "“…or the station will close on the first.”"
  :s4d => "“Forty-one years. Not one dark night.”"
  :s4e => "“I only carry the letters.”"
  :s5a => "“Read the ninth of March, 1934.”"
  :s5b => "“Gale. Brought in one trawler. Boy aboard.”"
  :s5c => "“I was seven. I thought it was a star.”"
  :s5d => "“It says a keeper. It doesn't say which.”"
  :s6a => "“You've a ferry on Sunday.”"
  :s6b => "“The third step's loose. It always was.”"
  :s6c => "(It's still warm from his pocket.)"
  :s6d => "“I know, Dad. I loosened it.”"
  :s6e => "(For once, he walks behind.)"
  :s7a => "(Upstairs, an old man sleeps through the night.)"
  :s7b => "“Wind west. All well. N. Marr, keeper.”"
  :s7c => "(The light comes round again.)"
}
