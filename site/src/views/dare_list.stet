// The day's dares, how each of them stands, and how they could all be won.
import ../game
import ../rules/dares { Dare, Dares }
import ../rules/ways { way_to_win }
import ../words/challenges { challenge, kind_of, progress, standing_in_words }
import ../words/chronicle { move_in_words }

pub view DareList(dares: Dares) {
  <ul class="dares" aria-label="Dares">
    for i, dare in dares.each() key i { <DareRow dare={dare}/> }
  </ul>
}

// The dares that one strike settled, for its news.
pub view SettledDares(dares: Dares, strike: Int) {
  live settled = dares.each().filter(dare => dare.standing(game.today).strike() == strike)

  if not @settled.is_empty() {
    <ul class="settled" aria-label="Dares that it settled">
      for i, dare in @settled key i { <DareRow dare={dare}/> }
    </ul>
  }
}

view DareRow(dare: Dare) {
  live standing = dare.standing(game.today)

  <li class="dare" class.won={@standing is :won(_) | :kept} class.lost={@standing is :lost(_)}>
    <span class="kicker">"Dare · a {kind_of(dare)}"</span>
    <strong class="standing">{standing_in_words(@standing, game.today)}</strong>
    <p class="challenge">{challenge(dare)}</p>
    if dare is :muddle(muddle) and @standing is :open {
      if progress(muddle, game.today.errands) is some(line) { <p class="so-far">{line}</p> }
    }
  </li>
}

pub view ShowMeHow(dares: Dares) {
  var is_shown = false

  <button class="small" aria-expanded={@is_shown} on.click={@is_shown = not @is_shown}>
    "Show me how"
  </button>
  if @is_shown { <WayToWin dares={dares}/> }
}

view WayToWin(dares: Dares) {
  live way = way_to_win(dares, game.today.tuning)

  if @way is some(moves) {
    <p class="aside">"From dawn, these moves win all three and bring you home."</p>
    <ol class="way" aria-label="Moves that win all three dares">
      for i, move in moves key i { <li>{move_in_words(move)}</li> }
    </ol>
  } else {
    <p class="aside">"No way to win all three was found. This day's save may have been altered."</p>
  }
}
