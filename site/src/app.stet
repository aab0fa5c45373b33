import icons { Icon }
import site
import widgets/dialog
import widgets/toasts
import widgets/tooltips
import ./art/obstacles { Obstacles }
import ./art/people { People }
import ./art/places { Places }
import ./audio/player
import ./audio/speaker { Speaker, WebAudio }
import ./game
import ./keeping
import ./rules/day { dawn }
import ./views/chord_board { ChordBoard }
import ./views/dare_list { DareList }
import ./views/day_buttons { DayButtons }
import ./views/guide { HelpButton, Prologue }
import ./views/homecoming { Homecoming }
import ./views/invitation { Invitation }
import ./views/map { ValleyMap }
import ./views/news { EarlierStrikes, News }
import ./views/road_list { RoadList }
import ./views/strike_list { StrikeList }
import ./views/villager_card { VillagerCard }
import ./visits
import ./words/lines { scene_at }
import ./words/phrases { clock_time }

// The site works in any folder.
const config = site.Config { base: "./" }

with Speaker = WebAudio {}

// A day is forgotten only once the player has agreed, and only these may write to storage.
claim before keeping.replace_day(_, _) { dialog.confirm returned true }
claim before keeping.forget_moves(_) { dialog.confirm returned true }

claim never uses Storage.set except [
  keeping.replace_day,
  keeping.forget_moves,
  game.play,
  visits.begin_first_day,
  player.toggle_mute,
]

view Page() {
  <main class="dark" class.no-day={keeping.is_unreadable}>
    <svg class="sr-only" aria-hidden="true"><Places/><People/><Obstacles/></svg>
    <Masthead/>
    if keeping.is_unreadable {
      <LostDay/>
    } else if keeping.has_day {
      <div class="valley"><ValleyMap/></div>
      <div id="panel" class="panel" key={game.today.is_over}>
        if game.today.is_over { <Homecoming/> } else { <Here/> }
      </div>
      <ChordBoard/>
      <VillagerCard/>
    }
    <dialog.ConfirmDialog/>
    <toasts.ToastList/>
    <tooltips.Tooltips/>
  </main>
}

view Masthead() {
  <header class="masthead">
    <h1>"A Clapper Without a Bell"</h1>
    <HelpButton/>
    <button
      class="ghost icon"
      aria-label="Mute"
      data-tip="Mute"
      aria-pressed={player.is_muted}
      on.click={player.toggle_mute()}
    >
      <Icon name={if player.is_muted { icons.volume_x } else { icons.volume_2 }}/>
    </button>
    if not keeping.is_unreadable {
      <button
        class="ghost icon"
        aria-label="New day"
        data-tip="New day"
        on.click={game.start_new_day()}
      >
        <Icon name={icons.rotate_ccw}/>
      </button>
    }
  </header>
}

view LostDay() {
  <section class="lost-day">
    <h2 tabindex="-1" autofocus>"Your kept day can't be read."</h2>
    <p>
      "It may be damaged, or from another version of the game. It stays as it is until you choose."
    </p>
    <button class="primary" on.click={game.start_new_day()}>"Start a new day"</button>
  </section>
}

// These are the windows in which app.css has room for the news beside the choices.
fn has_two_columns() -> Bool {
  Window.matches_media("(min-width: 1360px) and (min-aspect-ratio: 2 / 1)")
}

view Here() {
  var is_one_column = not has_two_columns()

  // A first strike can lose the secret, so in a single column the dares have to be read before it.
  live dares_go_first = @is_one_column and game.today.time == dawn and game.dares is not none

  task follow_width {
    loop {
      await Window.wait_for(["resize"])
      @is_one_column = not has_two_columns()
    }
  }

  // The page may still be scrolled to the button that began the day.
  task show_dares {
    run while @dares_go_first
    restart on game.dares, game.today.tuning

    game.scroll_to_top()
  }

  <div class="columns-if-wide" class.dares-first={@dares_go_first}>
    <div class="choices">
      if @dares_go_first and game.dares is some(dares) { <DareList dares={dares}/> }
      <header class="here">
        <h2 id="here" tabindex="-1">"The {game.today.stop.label}"</h2>
        <span class="clock">{clock_time(game.today.time)}</span>
        <p>{scene_at(game.today.stop)}</p>
      </header>
      <StrikeList/>
      if game.today.allows(:stay_for_good) { <Invitation/> }
      <RoadList/>
    </div>
    <div class="reports">
      <section class.opening={game.today.strikes.is_empty()} aria-live="polite">
        if game.today.strikes.last() is some(strike) {
          <News key={strike.number} strike={strike}/>
        } else {
          <Prologue/>
        }
      </section>
      if not @dares_go_first and game.dares is some(dares) { <DareList dares={dares}/> }
      if game.today.strikes.size > 1 { <EarlierStrikes/> }
      <DayButtons/>
    </div>
  </div>
}
