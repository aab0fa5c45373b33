// What came of the latest strike.
import ../game
import ../playback
import ../rules/strikes { Strike }
import ../words/chronicle { account, clue, headline }
import ./symbols { Token }

pub view News(strike: Strike) {
  <h3 class="kicker">"Strike {strike.number} · {headline(strike)}"</h3>
  <p class="clue">{clue(strike, game.today.tuning.memory)}</p>
  if strike.disturbances().is_empty() { <p>"Nobody heard it."</p> }
  <ul class="reactions">
    for i, disturbance in strike.disturbances() if playback.has_shown(disturbance) key i {
      <li>
        <Token meaning={disturbance.signal.meaning}/>
        <span>{account(strike, disturbance)}</span>
      </li>
    }
  </ul>
}
