// One villager: the signals that they know, and what they'd make of any other sound.
import icons { Icon }
import widgets/dialog
import ../audio/player
import ../game
import ../keeping
import ../rules/notes { Note }
import ../rules/sounds { Call, max_strokes }
import ../rules/things { Thing, things_at }
import ../rules/villagers { Signal, Villager, alarm_raised_by, road_closed_by, road_opened_by }
import ../words/phrases { capitalized, clock_time, listed, strokes_in_words }
import ./shown
import ./symbols { Token, meaning_icon, thing_icon }

var chosen: Villager? = none

pub fn open(villager: Villager) { @chosen = villager }

task close_with_the_day {
  run while keeping.is_unreadable

  @chosen = none
}

pub view VillagerCard() {
  villager = @chosen else return

  <dialog.Dialog class="villager" aria-label={villager.label} on.close={@chosen = none}>
    <header>
      <svg class="portrait" viewBox="-24 -43 48 48" aria-hidden="true">
        <use href="#person-{villager.name}"/>
      </svg>
      <div>
        <h2>"{villager.label} the {villager.trade}"</h2>
        <p class="belief muted">
          if shown.errands.of(villager) is some(errand) {
            "Is busy with {errand.signal.meaning.label} until {clock_time(errand.until)}."
          } else {
            "Suspects nothing."
          }
        </p>
      </div>
      <button class="ghost icon" aria-label="Close" on.click={@chosen = none}>
        <Icon name={icons.x}/>
      </button>
    </header>
    <ul class="signals">
      for signal in villager.signals() { <KnownSignal signal={signal}/> }
    </ul>
    <EarChart villager={villager}/>
  </dialog.Dialog>
}

fn spelled_out(call: Call) -> Text {
  capitalized("{strokes_in_words(call.strokes)} of {call.pitch.label}")
}

fn effects(signal: Signal) -> Text {
  var parts = List<Text>()
  if road_opened_by(signal) is some(road) { parts.push("opens {road.label}") }
  if road_closed_by(signal) is some(road) { parts.push("blocks {road.label}") }
  if alarm_raised_by(signal) is some(alarm) { parts.push("passes it on by {alarm.name}") }
  capitalized(listed(parts))
}

view KnownSignal(signal: Signal) {
  <li>
    <Token meaning={signal.meaning}/>
    <p>
      "{spelled_out(signal.call)} for {signal.meaning.label}. " <small>{effects(signal)}</small>
    </p>
    <button
      class="ghost icon"
      aria-label="Imagine the signal for {signal.meaning.label}"
      data-tip="Imagine it"
      on.click={player.play_call(signal.call)}
    >
      <Icon name={icons.music}/>
    </button>
  </li>
}

fn pitch_of(thing: Thing) -> Note { thing.sound(game.today.tuning, 1).call.pitch }

// There's a column for each pitch, and those that can be struck here stand out.
view EarChart(villager: Villager) {
  live things = things_at(game.today.stop)

  <section>
    <h3 class="kicker">"Anything else is taken for the closest of those"</h3>
    <div class="chart">
      <div class="column" aria-hidden="true">
        for strokes in reverse 1..=max_strokes { <span>"{strokes}×"</span> }
      </div>
      for pitch in Note.all {
        <div
          id="pitch-{pitch.name}"
          class="column"
          class.to-hand={@things.any(thing => pitch_of(thing) == pitch)}
        >
          for strokes in reverse 1..=max_strokes {
            <Guess villager={villager} call={Call(pitch, strokes)}/>
          }
          <span>{pitch.label}</span>
          for thing in @things if pitch_of(thing) == pitch { <Icon name={thing_icon(thing)}/> }
        </div>
      }
    </div>
    for thing in @things {
      is_heard = game.today.errands.notices(villager, thing.sound(game.today.tuning, 1))
      verdict = if is_heard { "and would reach" } else { "but wouldn't reach" }
      <p class="reach muted">
        "The {thing.label} rings at {pitch_of(thing).label}, {verdict} {villager.label}."
      </p>
    }
  </section>
}

view Guess(villager: Villager, call: Call) {
  live signal = villager.interpret(call)
  live description = "{spelled_out(call)}: {@signal.meaning.label}"

  <span
    class="guess means-{@signal.meaning.name}"
    class.exact={@signal.call == call}
    role="img"
    aria-label={@description}
    data-tip={@description}
  >
    <Icon name={meaning_icon(@signal.meaning)}/>
  </span>
}
