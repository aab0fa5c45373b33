// The opening lines, and the instructions.
import icons { Icon }
import widgets/dialog
import ../audio/player
import ../game

pub view Prologue() {
  <div class="prologue">
    <p>
      "You are a bell's iron tongue, and in the night you fell off the mender's cart. "
      "Five bells hang silent in this valley. All you remember of yours is "
      <button class="link" on.click={player.play_chord(game.today.tuning.memory)}>"a chord"</button>
      "."
    </p>
    <p>
      "Strike something. If it has one of your notes, you'll hum. "
      "But sound carries, and people here jump to conclusions. Pick anyone on the map to see how."
    </p>
  </div>
}

pub view HelpButton() {
  var is_open = false

  <button
    class="ghost icon"
    aria-label="How to play"
    data-tip="How to play"
    on.click={@is_open = true}
  >
    <Icon name={icons.circle_question_mark}/>
  </button>
  if @is_open { <Instructions on.close={@is_open = false}/> }
}

view Instructions(on.close) {
  <dialog.Dialog class="instructions" aria-label="Instructions" on.close={on.close()}>
    <h2 tabindex="-1" autofocus>"How to get home"</h2>
    <h3>"Find your notes"</h3>
    <p>
      "Your chord has four. When you strike something, its notes turn gold if they're yours, and "
      "are crossed out if they aren't, along with any bell that has them. If you trust your ear, "
      "pick a bell on the chart to hear the wind in it."
    </p>
    <h3>"Be misunderstood"</h3>
    <p>
      "Those standing in a thing's circle hear it. They notice only its lowest note and the number "
      "of strokes, and take that for the closest signal they know. A stroke out counts as much as "
      "two notes out. Some of them pass the word on."
    </p>
    <h3>"Slip through"</h3>
    <p>
      "Errands open some roads and block others. One lasts an hour, unless another sound "
      "interrupts it, and each hop or strike takes ten minutes. There's no hurry, and no way to "
      "lose. Reach your bell, ring it, and hear what you've done."
    </p>
    <h3>"Take a dare"</h3>
    <p>
      "Each new day has three, which you're free to ignore. A " <strong>"muddle"</strong>
      " is won when a strike's ten minutes end with all three villagers on those errands. A "
      <strong>"rumor"</strong>
      " is won when that alarm itself begins that errand, however briefly, but not if it only "
      "renews it. A " <strong>"secret"</strong>
      " is lost if that villager takes any sound for that, even an alarm or your own bell, and is "
      "kept if you get home first. All three can be won in one day, whichever bell is yours."
    </p>
    <footer><button class="primary" on.click={on.close()}>"Back to the valley"</button></footer>
  </dialog.Dialog>
}
