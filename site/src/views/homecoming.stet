// The ending, which recounts the day strike by strike, and can play it again on the map.
import ../game
import ../playback
import ../words/challenges { score }
import ../words/ending { arrival, reckoning, tale }
import ./chapter { Chapter }
import ./copying { copy_out }
import ./dare_list { DareList, ShowMeHow }
import ./day_buttons { DayButtons }

action copy_tale() {
  skip if running

  await copy_out("tale", tale(game.today, dares: game.dares))
}

pub view Homecoming() {
  <HomeBell/>
  <h2 tabindex="-1" autofocus>"Home"</h2>
  <p class="epilogue">{arrival(game.today)}</p>
  <p class="epilogue">{reckoning(game.today)}</p>
  if game.dares is some(dares) {
    <p class="score">{score(dares, game.today)}</p>
    <DareList dares={dares}/>
    <ShowMeHow dares={dares}/>
  }
  <div class="button-row">
    <button
      class="small primary"
      on.click={
        if playback.show.running { playback.skip() } else { playback.show(game.today.strikes) }
      }
    >
      if playback.show.running { "Stop the replay" } else { "Replay the day" }
    </button>
    <button class="small" on.click={copy_tale()}>"Copy the tale"</button>
    <DayButtons/>
    <button class="small" on.click={game.start_new_day()}>"Get lost again"</button>
  </div>
  <ol>
    for strike in game.today.strikes key strike.number { <Chapter strike={strike}/> }
  </ol>
}

view HomeBell() {
  <svg class="home-bell" viewBox="-80 -6 160 112" aria-hidden="true">
    <g class="swinging">
      <ellipse cy="72" rx="43" ry="12" fill="#6a5230"/>
      <use href="#clapper" transform="translate(0 102) scale(1.3)"/>
      <path d="M-7 8c-2-14 16-14 14 0" fill="none" stroke="#d5a651" stroke-width="4"/>
      <path
        d="M-44 72c14-14 14-26 17-44q4-22 27-22t27 22c3 18 3 30 17 44q-44-16-88 0z"
        fill="#f0bd55"
      />
      <path d="M-26 28q26-8 52 0M-35 58q35-12 70 0" fill="none" stroke="#b9862f" stroke-width="2"/>
    </g>
  </svg>
}
