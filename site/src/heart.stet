import icons { Icon }
import ./script { Shot }
import ./session

// Marks the director's favorite, and draws nothing for any other shot.
pub view Heart(shot: Shot) {
  if session.day.footage.favorite == shot {
    <span class="heart" role="img" aria-label="favorite"><Icon name={icons.heart}/></span>
  }
}
