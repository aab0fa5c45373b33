// The order of the panel's parts during the day, and its scrolling as a day begins.
//
//     Window         At dawn, if there are dares     At any other time
//     two columns    choices | news, dares, extras   choices | news, dares, extras
//     one column     news, dares, choices, extras    choices, news, dares, extras
//
// Until the first strike, the news is the opening words. A first strike can lose the secret, so in
// one column those and the dares have to be read before the choices. A phone has its news below the
// fold, so there the opening words stay on top until the first strike, with or without dares.
import ../game
import ../rules/day { dawn }

// A short, wide window has room for the news beside the choices, and not below them.
fn is_short_and_wide() -> Bool {
  Window.matches_media("(min-width: 1360px) and (min-aspect-ratio: 2 / 1)")
}

pub var has_two_columns = is_short_and_wide()

task follow_window_size {
  loop {
    await Window.wait_for(["resize"])
    @has_two_columns = is_short_and_wide()
  }
}

live dares_go_first = not @has_two_columns and game.today.time == dawn and game.dares is not none

// The dares move in the markup, so that a screen reader meets them before the choices too. The news
// is a live region, so it stays where it is, and layout.css lifts it.
pub view InOrder(choices: view(), news: view(), dares: view(), extras: view()) {
  <div class="parts" class.dares-first={@dares_go_first}>
    <div class="choices">
      if @dares_go_first { dares() }
      choices()
    </div>
    <div class="reports">
      <section class.opening={game.today.strikes.is_empty()} aria-live="polite">news()</section>
      if not @dares_go_first { dares() }
      extras()
    </div>
  </div>
}

// Another try starts from the top in any window, with the focus on the stop's heading.
task return_to_heading {
  run while game.tries > 0
  restart on game.tries

  scroll_to_top()
  Window.focus("here")
}

// However a day begins, the page may still be scrolled to the button that began it. This comes
// after `return_to_heading`, whose focus can scroll a small window past the dares.
task show_dares {
  run while @dares_go_first
  restart on game.dares, game.today.tuning

  scroll_to_top()
}

// A phone scrolls the page, and a laptop scrolls its panel.
fn scroll_to_top() {
  Window.scroll("html", 0, 0)
  Window.scroll("panel", 0, 0)
}
