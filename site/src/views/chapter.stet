// One strike and all that came of it, in the ending and under "Earlier strikes".
import icons { Icon }
import ../game
import ../playback
import ../rules/strikes { Strike }
import ../words/chronicle { account, blame, headline }
import ../words/phrases { clock_time }
import ./symbols { Token }

// It can be replayed only in the ending.
pub view Chapter(strike: Strike) {
  live is_playing = playback.progress?.strike.number == strike.number

  task keep_in_view {
    run while @is_playing

    Window.scroll_into_view("strike-{strike.number}")
  }

  <li id="strike-{strike.number}" class="chapter" class.playing={@is_playing}>
    <header>
      <h3>
        <span class="kicker">"Strike {strike.number} · {clock_time(strike.time)} "</span>
        {headline(strike)}
      </h3>
      if game.today.is_over {
        <button
          class="ghost icon"
          aria-label="Replay strike {strike.number}"
          data-tip="Replay it"
          aria-pressed={@is_playing}
          on.click={if @is_playing { playback.skip() } else { playback.show([strike]) }}
        >
          <Icon name={if @is_playing { icons.square } else { icons.play }}/>
        </button>
      }
    </header>
    if strike.disturbances().is_empty() { <p class="muted">"Nobody heard it."</p> }
    <ul>
      for i, disturbance in strike.disturbances() key i {
        <li class="disturbance">
          <Token meaning={disturbance.signal.meaning}/>
          <div>
            <p>{account(strike, disturbance)}</p><small>{blame(strike, disturbance)}</small>
          </div>
        </li>
      }
    </ul>
  </li>
}
