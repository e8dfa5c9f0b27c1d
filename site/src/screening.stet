// Plays the film that the day's footage makes, with a card in place of each missing scene.
import icons { Icon }
import ./footage { Clip, Footage }
import ./frame { Still }
import ./script { Scene }
import ./session
import ./subtitles { subtitle }

const time_on_screen = 2.6s

type Slide = card(Text) | picture(Clip)

fn reel(footage: Footage) -> List<Slide> {
  var slides: List<Slide> = [:card("The Last Keeper")]
  for scene in Scene.all {
    if not footage.is_complete(scene) { slides.push(:card("Scene {scene.number} is missing")) }
    for clip in footage.cut(scene) { slides.push(:picture(clip)) }
  }

  slides.push(:card("The End"))
  slides
}

pub view Screening() {
  var position = 0
  var is_playing = false
  live slides = reel(session.day.footage)
  live slide = @slides[@position % @slides.size]

  fn advance() { @position = (@position + 1) % @slides.size }

  fn toggle() {
    @is_playing = not @is_playing
    if @position == 0 { advance() }
  }

  task project {
    run while @is_playing

    while @position > 0 {
      await sleep(time_on_screen)
      advance()
    }

    @is_playing = false
  }

  <figure class="screening" aria-label="Your cut of the film">
    match @slide {
      :card(text) => {
        <div class="backdrop"><Still shot={:s1a} light={:golden}/></div>
        <p class="title-card">{text}</p>
      }
      :picture(clip) => {
        <div class="push-in" key={clip.shot}><Still shot={clip.shot} light={clip.light}/></div>
        <p class="subtitle">{subtitle(clip.shot)}</p>
      }
    }
    <button class={if @position == 0 { "primary" } else { "small" }} on.click={toggle()}>
      if @is_playing {
        <Icon name={icons.pause}/>"Pause"
      } else {
        <Icon name={icons.play}/>"Watch your cut"
      }
    </button>
  </figure>
}
