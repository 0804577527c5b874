// The forks that the player has put on the rulers. They aren't moves, so they aren't saved.
import ../rules/forks { Fork, still_riding }
import ../rules/rulers { grazed_points }
import ./session

var placed: List<Fork> = []
pub live forks = still_riding(@placed, session.rulers)

// The points that a ruler or a fork's arm grazes.
pub live ringed =
  grazed_points(session.rulers.map(ruler => ruler.span) + @forks.flat_map(fork => fork.arms()))

pub fn replace_all(take new_forks: List<Fork>) { @placed = new_forks }
