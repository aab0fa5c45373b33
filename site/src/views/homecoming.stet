// The ending, which recounts the day strike by strike, and can play it again on the map.
import icons { Icon }
import widgets/toasts
import ../audio/player
import ../game
import ../playback
import ../rules/strikes { Strike }
import ../visits
import ../words/challenges { score }
import ../words/chronicle { account, blame, headline, move_in_words }
import ../words/ending { arrival, reckoning, tale }
import ../words/phrases { clock_time }
import ./dare_list { DareList, ShowMeHow }
import ./symbols { Token }

fn stay() {
  game.play(:stay_for_good)
  if game.today.is_over { player.play_chord(game.today.tuning.memory) }
}

pub view Invitation() {
  <div class="invitation">
    <p>"This is your bell."</p>
    <button on.click={stay()}>{move_in_words(:stay_for_good)}</button>
  </div>
}

fn copy_out(what: Str, text: Str) {
  is_copied = await Clipboard.write(text)
  toasts.show(if is_copied { "The {what} is copied." } else { "This browser wouldn't copy it." })
}

action copy_tale() {
  skip if running

  await copy_out("tale", tale(game.today, dares: game.dares))
}

action copy_link() {
  skip if running

  // The day is worked out from its save, so this leaves it as it is.
  claim never uses Storage.set

  await copy_out("link", visits.link_to_today())
}

// These two stay side by side, during the day and in the ending.
pub view DayButtons() {
  <div class="choices day-buttons">
    <button class="small" on.click={game.try_again()}>"Try this day again"</button>
    <button class="small" on.click={copy_link()}>"Copy a link to this day"</button>
  </div>
}

pub view Homecoming() {
  <HomeBell/>
  <h2 tabindex="-1" autofocus>"Home"</h2>
  <p class="epilogue">{arrival(game.today)}</p>
  <p class="epilogue">{reckoning(game.today)}</p>
  if game.dares is some(dares) {
    <p class="score">{score(dares, game.today)}</p>
    <DareList dares={dares}/>
    <ShowMeHow dares={dares}/>
  }
  <div class="choices">
    <button
      class="small primary"
      on.click={
        if playback.show.running { playback.skip() } else { playback.show(game.today.strikes) }
      }
    >
      if playback.show.running { "Stop the replay" } else { "Replay the day" }
    </button>
    <button class="small" on.click={copy_tale()}>"Copy the tale"</button>
    <DayButtons/>
    <button class="small" on.click={game.start_new_day()}>"Get lost again"</button>
  </div>
  <ol>
    for strike in game.today.strikes key strike.number { <Chapter strike={strike}/> }
  </ol>
}

view HomeBell() {
  <svg class="home-bell" viewBox="-80 -6 160 112" aria-hidden="true">
    <g class="swinging">
      <ellipse cy="72" rx="43" ry="12" fill="#6a5230"/>
      <use href="#clapper" transform="translate(0 102) scale(1.3)"/>
      <path d="M-7 8c-2-14 16-14 14 0" fill="none" stroke="#d5a651" stroke-width="4"/>
      <path
        d="M-44 72c14-14 14-26 17-44q4-22 27-22t27 22c3 18 3 30 17 44q-44-16-88 0z"
        fill="#f0bd55"
      />
      <path d="M-26 28q26-8 52 0M-35 58q35-12 70 0" fill="none" stroke="#b9862f" stroke-width="2"/>
    </g>
  </svg>
}

// This also tells of earlier strikes during the day, when they can't be replayed.
pub view Chapter(strike: Strike) {
  live is_playing = playback.progress?.strike.number == strike.number

  task keep_in_view {
    run while @is_playing

    Window.scroll_into_view("strike-{strike.number}")
  }

  <li id="strike-{strike.number}" class="chapter" class.playing={@is_playing}>
    <header>
      <h3>
        <span class="kicker">"Strike {strike.number} · {clock_time(strike.time)} "</span>
        {headline(strike)}
      </h3>
      if game.today.is_over {
        <button
          class="ghost icon"
          aria-label="Replay strike {strike.number}"
          data-tip="Replay it"
          aria-pressed={@is_playing}
          on.click={if @is_playing { playback.skip() } else { playback.show([strike]) }}
        >
          <Icon name={if @is_playing { icons.square } else { icons.play }}/>
        </button>
      }
    </header>
    if strike.disturbances().is_empty() { <p class="muted">"Nobody heard it."</p> }
    <ul>
      for i, disturbance in strike.disturbances() key i {
        <li class="disturbance">
          <Token meaning={disturbance.signal.meaning}/>
          <div>
            <p>{account(strike, disturbance)}</p><small>{blame(strike, disturbance)}</small>
          </div>
        </li>
      }
    </ul>
  </li>
}
