// The offer to stay for good, which is shown once the clapper has rung its own bell.
import ../audio/player
import ../game
import ../words/chronicle { move_in_words }

fn stay() {
  game.play(:stay_for_good)
  if game.today.is_over { player.play_chord(game.today.tuning.memory) }
}

pub view Invitation() {
  <div class="invitation">
    <p>"This is your bell."</p>
    <button on.click={stay()}>{move_in_words(:stay_for_good)}</button>
  </div>
}
