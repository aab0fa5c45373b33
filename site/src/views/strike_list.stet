// The things that can be struck at this stop.
import icons { Icon }
import ../game
import ../rules/sounds { max_strokes }
import ../rules/things { Thing, things_at }
import ../words/chronicle { move_in_words }
import ../words/phrases { capitalized, joiner }
import ./chord_board { NoteChip }
import ./symbols { thing_icon }
import ./villager_card

// The thing that has the pointer or the focus, whose earshot the map picks out.
pub var considered: Thing? = none

pub view StrikeList() {
  <ul class="things" aria-label="Things to strike">
    for thing in things_at(game.today.stop) { <ThingCard thing={thing}/> }
  </ul>
}

view ThingCard(thing: Thing) {
  live hearers = game.today.errands.within_earshot(thing.sound(game.today.tuning, 1))

  <li
    on.pointerenter={@considered = thing}
    on.pointerleave={@considered = none}
    on.focusin={@considered = thing}
    on.focusout={@considered = none}
  >
    <span class="picture"><Icon name={thing_icon(thing)}/></span>
    <header>
      <h3>{capitalized(thing.label)}</h3>
      for note in thing.notes(game.today.tuning) { <NoteChip note={note}/> }
    </header>
    <p class="hearers">
      for i, villager in @hearers key villager {
        {joiner(i, @hearers.size)}
        <button class="link" on.click={villager_card.open(villager)}>{villager.label}</button>
      }
      if @hearers.is_empty() { "Nobody is within earshot." } else { " will hear." }
    </p>
    <div class="strokes">
      <span>"Strike"</span>
      for strokes in 1..=max_strokes {
        <button
          aria-label={move_in_words(:strike(thing, strokes))}
          on.click={game.play(:strike(thing, strokes))}
        >
          "{strokes}×"
        </button>
      }
    </div>
  </li>
}
