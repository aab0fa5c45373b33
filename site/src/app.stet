import icons { Icon }
import site
import widgets/dialog
import widgets/toasts
import widgets/tooltips
import ./art/obstacles { Obstacles }
import ./art/people { People }
import ./art/places { Places }
import ./audio/player
import ./audio/speaker { Speaker, WebAudio }
import ./game
import ./keeping
import ./views/chord_board { ChordBoard }
import ./views/guide { HelpButton }
import ./views/here { Here }
import ./views/homecoming { Homecoming }
import ./views/layout
import ./views/map { ValleyMap }
import ./views/villager_card { VillagerCard }
import ./visits

// The site works in any folder.
const config = site.Config { base: "./" }

with Speaker = WebAudio {}

// A day is forgotten only once the player has agreed, and only these may write to storage.
claim before keeping.replace_day(_, _) { dialog.confirm returned true }
claim before keeping.forget_moves(_) { dialog.confirm returned true }

claim never uses Storage.set except [
  keeping.replace_day,
  keeping.forget_moves,
  game.play,
  visits.begin_first_day,
  player.toggle_mute,
]

view Page() {
  <main
    class="dark"
    class.two-columns={layout.has_two_columns}
    class.no-day={keeping.is_unreadable}
  >
    <svg class="sr-only" aria-hidden="true"><Places/><People/><Obstacles/></svg>
    <Masthead/>
    if keeping.is_unreadable {
      <LostDay/>
    } else if keeping.has_day {
      <div class="valley"><ValleyMap/></div>
      <div id="panel" class="panel" key={game.today.is_over}>
        if game.today.is_over { <Homecoming/> } else { <Here/> }
      </div>
      <ChordBoard/>
      <VillagerCard/>
    }
    <dialog.ConfirmDialog/>
    <toasts.ToastList/>
    <tooltips.Tooltips/>
  </main>
}

view Masthead() {
  <header class="masthead">
    <h1>"A Clapper Without a Bell"</h1>
    <HelpButton/>
    <button
      class="ghost icon"
      aria-label="Mute"
      data-tip="Mute"
      aria-pressed={player.is_muted}
      on.click={player.toggle_mute()}
    >
      <Icon name={if player.is_muted { icons.volume_x } else { icons.volume_2 }}/>
    </button>
    if not keeping.is_unreadable {
      <button
        class="ghost icon"
        aria-label="New day"
        data-tip="New day"
        on.click={game.start_new_day()}
      >
        <Icon name={icons.rotate_ccw}/>
      </button>
    }
  </header>
}

view LostDay() {
  <section class="lost-day">
    <h2 tabindex="-1" autofocus>"Your kept day can't be read."</h2>
    <p>
      "It may be damaged, or from another version of the game. It stays as it is until you choose."
    </p>
    <button class="primary" on.click={game.start_new_day()}>"Start a new day"</button>
  </section>
}
