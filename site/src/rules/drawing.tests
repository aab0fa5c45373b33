import ../words/challenges { challenge }
import ./casting { cast_bells }
import ./dares { usual_dares }
import ./day { Move }
import ./model { Model, model_after }
import ./things { Thing }
import ./valley { Stop }
import ./ways { every_tuning, expect_to_win, way_to_win }

// The model's day after each strike that could be its first.
fn after_first_strikes() -> List<Model> {
  var models = List<Model>()
  for stop in Stop.all {
    for thing in Thing.all {
      for strokes in 1..=5 {
        models.push(model_after(cast_bells(1), [Move.walk(stop), :strike(thing, strokes)]))
      }
    }
  }

  models.filter(model => model.story.size == 1)
}

// The longest muddle and rumor that can be drawn, with the longest secret that makes sense of them.
pub fn wordiest_dares() -> Dares {
  deck = Deck()
  muddle = deck.muddles.max_by(one => challenge(:muddle(one)).size) else panic("no muddles")
  rumor = deck.rumors.max_by(one => challenge(:rumor(one)).size) else panic("no rumors")
  choices =
    deck.secrets.map(secret => Dares { muddle, rumor, secret }).filter(one => one.make_sense())
  choices.max_by(one => challenge(:secret(one.secret)).size) else panic("no secrets")
}

test "a thousand new days have varied dares, which can each be won" {
  set_time_limit(120s)
  deck = Deck()
  var days = List<Dares>()
  for i in 0..1000 {
    dares = deck.draw(i, days.last())
    tuning = cast_bells(i * 1_000_999)
    expect_to_win(Trips(dares, deck.outings).way_home(tuning), dares, tuning)
    if i % 10 == 0 { expect_to_win(way_to_win(dares, tuning), dares, tuning) }
    expect dares.secret != :quill_fire and dares.muddle != days.last()?.muddle
    days.push(dares)
  }

  expect Set.of(days.map(dares => dares.muddle)).size >= 300
  expect Set.of(days.map(dares => dares.rumor)).size >= 10
  expect Set.of(days.map(dares => dares.secret)).size >= 8
}

test "a day's dares can be won whichever bell is home, and whatever its chord" {
  set_time_limit(120s)
  deck = Deck()
  for luck in 0..40 {
    dares = deck.draw(luck, none)
    trips = Trips(dares, deck.outings)
    for tuning in every_tuning() { expect_to_win(trips.way_home(tuning), dares, tuning) }
  }
}

test "no first strike wins any muddle, and some first strike loses each secret" {
  (deck, models) = (Deck(), after_first_strikes())
  expect Set.of(models.map(model => (model.story[0].thing, model.story[0].strokes))).size == 30
  for muddle in deck.muddles {
    expect models.all(model => model.outcome(:muddle(muddle)) == :open)
  }

  for secret in deck.secrets {
    expect models.any(model => model.outcome(:secret(secret)) is :lost(1, _))
  }
}

test "the last day's muddle isn't drawn again, in whatever order it was named" {
  deck = Deck()
  for luck in 0..20 {
    last = deck.draw(luck, none)
    [a, b, c] = last.muddle
    expect deck.draw(luck, last).muddle != last.muddle
    expect deck.draw(luck, Dares { ..last, muddle: [c, a, b] }).muddle != last.muddle
  }
}

test "every rumor that an outing starts makes sense, so a save can name it" {
  for rumor in Deck().rumors {
    expect Signal.all.any(secret => Dares { ..usual_dares, rumor, secret }.make_sense())
  }
}
