// What came of the latest strike, and of those before it.
import ../game
import ../playback
import ../rules/day { move_length }
import ../rules/strikes { Strike }
import ../words/chronicle { account, clue, headline }
import ./chapter { Chapter }
import ./dare_list { SettledDares }
import ./symbols { Token }

pub view News(strike: Strike) {
  <div class="upshot" class.fresh={game.today.time == strike.time + move_length}>
    <h3 class="kicker">"Strike {strike.number} · {headline(strike)}"</h3>
    <p class="clue">{clue(strike, game.today.tuning.memory)}</p>
    if game.dares is some(dares) { <SettledDares dares={dares} strike={strike.number}/> }
  </div>
  if strike.disturbances().is_empty() { <p>"Nobody heard it."</p> }
  <ul class="reactions">
    for i, disturbance in strike.disturbances() if playback.has_shown(disturbance) key i {
      <li>
        <Token meaning={disturbance.signal.meaning}/>
        <span>{account(strike, disturbance)}</span>
      </li>
    }
  </ul>
}

// They're drawn only while they're open, since a long day has thousands.
pub view EarlierStrikes() {
  var is_open = false

  <button class="small" aria-expanded={@is_open} on.click={@is_open = not @is_open}>
    "Earlier strikes"
  </button>
  if @is_open {
    <ol>
      for strike in game.today.strikes
          if strike.number < game.today.strikes.size
          key strike.number {
        <Chapter strike={strike}/>
      }
    </ol>
  }
}
