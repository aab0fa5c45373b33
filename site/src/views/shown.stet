// The valley as it's drawn, which differs from the day's own while a strike is being played out.
// So these are only for villagers and scenery. What the page offers has to come from `game.today`.
import ../game
import ../playback

pub live stop = playback.progress?.strike.thing.stop else game.today.stop
pub live errands = playback.errands else game.today.errands

// Only a replay turns the clock back.
pub live time = if game.today.is_over and playback.progress is some(now) {
  now.strike.time
} else {
  game.today.time
}
