// The roads from this stop, and why any of them is shut.
import icons { Icon }
import ../game
import ../rules/errands { Errands }
import ../rules/valley { Road, Stop }
import ../words/chronicle { move_in_words }
import ../words/lines { hint_for }
import ../words/phrases { capitalized, clock_time }

fn condition(road: Road, errands: Errands) -> Text {
  if errands.is_open(road) {
    until = errands.next_change(road).map(time => " until {clock_time(time)}") else ""
    return "{capitalized(road.label)} is open{until}."
  }

  var reasons = List<Text>()
  if not errands.clears(road) and road.obstacle is some(obstacle) {
    reasons.push("{obstacle} {hint_for(road)}")
  }

  for errand in errands.blocking(road) {
    (who, meaning) = (errand.signal.who.label, errand.signal.meaning.label)
    until = clock_time(errand.until)
    reasons.push("{who} is blocking {road.label} until {until}, on account of {meaning}.")
  }

  reasons.join(" ")
}

pub view RoadList() {
  <section>
    <header>
      <h3 class="kicker">"Hop on to"</h3>
      <button
        class="ghost small"
        data-tip="Everyone goes back to their post"
        on.click={game.play(:rest)}
      >
        <Icon name={icons.hourglass}/>{move_in_words(:rest)}
      </button>
    </header>
    <ul class="roads">
      for road in Road.all {
        if road.other_end(game.today.stop) is some(stop) {
          <Way key={stop} road={road} stop={stop}/>
        }
      }
    </ul>
  </section>
}

view Way(road: Road, stop: Stop) {
  live is_open = game.today.allows(:walk(stop))

  fn hop() {
    game.play(:walk(stop))
    Window.focus("here")
  }

  <li>
    <button aria-label={move_in_words(:walk(stop))} disabled={not @is_open} on.click={hop()}>
      <Icon name={if @is_open { icons.arrow_right } else { icons.lock }}/>
      {stop.label}
    </button>
    <p>{condition(road, game.today.errands)}</p>
  </li>
}
