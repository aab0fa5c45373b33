// The day's dares, and how each of them stands.
import ../game
import ../rules/dares { Dare, Dares }
import ../words/challenges { challenge, kind_of, progress, standing_in_words }

pub view DareList(dares: Dares) {
  <ul class="dares" aria-label="Dares">
    for i, dare in dares.each() key i { <DareRow dare={dare}/> }
  </ul>
}

view DareRow(dare: Dare) {
  live standing = dare.standing(game.today)

  <li class.won={@standing is :won(_) | :kept} class.lost={@standing is :lost(_)}>
    <span class="kicker">"Dare · a {kind_of(dare)}"</span>
    <strong class="standing">{standing_in_words(@standing, game.today)}</strong>
    <p class="challenge">{challenge(dare)}</p>
    if dare is :muddle(muddle) and @standing is :open {
      if progress(muddle, game.today.errands) is some(line) { <p class="so-far">{line}</p> }
    }
  </li>
}
