// A plain model of a day, written from README.md. It shares only the tables and the bells' chords
// with the real rules, so don't have it call their functions.
import random { Rng }
import ./bells { Tuning }
import ./dares { Dare }
import ./day { Move }
import ./notes { Note }
import ./sounds { Call, Sound, Strokes }
import ./strikes { Strike }
import ./things { Thing }
import ./valley { Point, Road, Stop }
import ./villagers { Signal, Villager, alarm_raised_by, road_closed_by, road_opened_by }

// `by_way_of` has the signals whose alarms carried the strike to this villager.
pub data Reaction {
  signal: Signal,
  by_way_of: List<Signal>,
  is_renewed: Bool,
  is_passed_on: Bool = false,
}

// `cries` has the signals whose alarms were raised, whether or not anyone heard them.
pub data Chapter {
  time: Int,
  thing: Thing,
  strokes: Strokes,
  reactions: List<Reaction>,
  cries: List<Signal>,
}

// What the real rules made of a strike, in the form that the model tells it.
pub fn chapter_of(strike: Strike) -> Chapter {
  reactions = strike.disturbances().map(one => Reaction {
    signal: one.signal,
    by_way_of: strike.chain_to(one.wave),
    is_renewed: strike.is_renewal(one),
    is_passed_on: strike.is_passed_on(one),
  })

  cries = strike.waves.filter_map(wave => wave.cause?.signal)
  Chapter { time: strike.time, thing: strike.thing, strokes: strike.strokes, reactions, cries }
}

// The number of the strike since which the villager of this reaction has held to its signal. It
// reads the story backward, until they're found on another errand or more than an hour before.
pub fn beginning(story: [Chapter], chapter: Int, reaction: Int) -> Int {
  signal = story[chapter].reactions[reaction].signal
  var first = chapter
  for i in reverse 0..=chapter {
    for j, earlier in reverse story[i].reactions {
      if (i == chapter and j >= reaction) or earlier.signal.who != signal.who { continue }
      if earlier.signal != signal or story[first].time - story[i].time > 60 { return first + 1 }
      first = i
    }
  }

  first + 1
}

// `heard` has the signal that each villager last acted on, and when. `aftermaths` has the errands
// that were under way as each strike's ten minutes ended.
pub data Model {
  tuning: Tuning,
  time: Int = 360,
  stop: Stop = :ditch,
  is_over: Bool = false,
  heard: Map<Villager, (Signal, Int)> = Map(),
  story: List<Chapter> = [],
  aftermaths: List<List<Signal>> = [],
}

pub fn Model.errand(self, villager: Villager) -> Signal? {
  (signal, since) = try @heard.get(villager)
  if @time - since <= 60 { signal } else { none }
}

pub fn Model.place(self, villager: Villager) -> Point { @errand(villager)?.to else villager.post }

pub fn Model.open_roads(self) -> List<Road> {
  errands = Villager.all.filter_map(villager => @errand(villager))
  (opened, closed) = (errands.filter_map(road_opened_by), errands.filter_map(road_closed_by))
  Road.all.filter(road => (road.obstacle is none or opened.has(road)) and not closed.has(road))
}

pub fn Model.next_change(self, road: Road) -> Int? {
  is_open = @open_roads().has(road)
  var later = Model { tuning: @tuning, time: @time, heard: @heard }
  while Villager.all.any(villager => later.errand(villager) is not none) {
    later.time += 10
    if later.open_roads().has(road) != is_open { return later.time }
  }

  none
}

pub fn Model.exits(self) -> List<Stop> {
  @open_roads().filter_map(road => {
    if road.from == @stop { some(road.to) } else if road.to == @stop { road.from } else { none }
  })
}

fn Model.is_home(self) -> Bool {
  @story.any(chapter => {
    chapter.thing.stop == @stop
      and chapter.thing.tone is :bell(bell)
      and @tuning.chord_of(bell) == @tuning.memory
  })
}

fn Model.pitch(self, thing: Thing) -> Note {
  match thing.tone {
    :plain(one, other) => if one.hertz < other.hertz { one } else { other }
    :bell(bell) => @tuning.chord_of(bell).hum
  }
}

fn nearest_known(villager: Villager, call: Call) -> Signal {
  for gap in 0..20 {
    for signal in Signal.all {
      notes_out = (Int(signal.call.pitch) - Int(call.pitch)).abs()
      strokes_out = (signal.call.strokes - call.strokes).abs()
      if signal.who == villager and notes_out + 2 * strokes_out == gap { return signal }
    }
  }

  panic("no signal is near")
}

fn Model.strike(edit self, thing: Thing, strokes: Strokes) {
  first = Sound { call: Call(@pitch(thing), strokes), from: @stop.at, reach: thing.reach }

  // An alarm waits with the index of the reaction that it's to come from.
  var queue: List<(Sound, Int?)> = [(first, none)]
  var reactions = List<Reaction>(), cries = List<Signal>()
  while not queue.is_empty() {
    (sound, rousing) = queue.remove(0)
    var by_way_of = List<Signal>()
    if rousing is some(index) {
      cause = reactions[index].signal
      has_changed_mind =
        reactions[index..].any(later => later.signal.who == cause.who and later.signal != cause)
      if has_changed_mind or cries.any(cry => cry.who == cause.who) { continue }
      cries.push(cause)
      reactions[index].is_passed_on = true
      by_way_of = reactions[index].by_way_of + [cause]
    }

    for villager in Villager.all {
      at = @place(villager)
      paces = F64(at.x - sound.from.x).hypot(F64(at.y - sound.from.y))
      if paces > F64(sound.reach) or by_way_of.last()?.who == villager { continue }
      signal = nearest_known(villager, sound.call)
      reactions.push(Reaction { signal, by_way_of, is_renewed: @errand(villager) == signal })
      @heard[villager] = (signal, @time)
      if alarm_raised_by(signal) is some(alarm) {
        cry = Sound { call: alarm.call, from: signal.to, reach: alarm.reach }
        queue.push((cry, reactions.size - 1))
      }
    }
  }

  @story.push(Chapter { time: @time, thing, strokes, reactions, cries })
}

pub fn Model.play(edit self, move: Move) {
  if @is_over { return }
  match move {
    :walk(to) => if @exits().has(to) {
      @stop = to
      @time += 10
    }
    :strike(thing, strokes) => if thing.stop == @stop {
      @strike(thing, strokes)
      @time += 10
      @aftermaths.push(Villager.all.filter_map(villager => @errand(villager)))
    }
    :rest => @time += 60
    :stay_for_good => @is_over = @is_home()
  }
}

pub type Outcome =
  | open
  | won(strike: Int)
  | lost(strike: Int, by_way_of: List<Signal>)
  | kept
  | not_won

pub fn Model.outcome(self, dare: Dare) -> Outcome {
  for i, chapter in @story {
    if dare is :muddle(errands) and errands.all(errand => @aftermaths[i].has(errand)) {
      return :won(i + 1)
    }

    for reaction in chapter.reactions {
      if dare == :secret(reaction.signal) { return :lost(i + 1, reaction.by_way_of) }
      :rumor(rumor) = dare else continue
      crier = reaction.by_way_of.last() else continue
      is_named = alarm_raised_by(crier) == rumor.alarm and reaction.signal == rumor.errand
      if is_named and not reaction.is_renewed { return :won(i + 1) }
    }
  }

  match (@is_over, dare) {
    (false, _) => :open
    (true, :secret(_)) => :kept
    (true, _) => :not_won
  }
}

pub fn model_after(tuning: Tuning, moves: [Move]) -> Model {
  var model = Model { tuning }
  for move in moves { model.play(move) }

  model
}

// Mostly strikes what's here, and hops toward the stops that it has seen least. Now and then it
// lies still, or tries a move that's probably not allowed.
fn Model.whim(self, visits: [Int], edit rng: Rng) -> Move {
  if @exits().min_by(stop => visits[Int(stop)]) is some(stop) {
    if visits[Int(stop)] < visits[Int(@stop)] and rng.chance(0.5) { return :walk(stop) }
  }

  strokes = rng.between(1, 5)
  match rng.below(20) {
    0 => :rest
    1 => :walk(rng.sample(Stop.all, 1)[0])
    2 => :strike(rng.sample(Thing.all, 1)[0], strokes)
    3 | 4 => :stay_for_good
    else => :strike(rng.sample(Thing.all.filter(thing => thing.stop == @stop), 1)[0], strokes)
  }
}

// Random moves, until the day is over or there are `limit` of them.
pub fn wander(tuning: Tuning, seed: Int, limit: Int) -> List<Move> {
  var model = Model { tuning }, rng = random.new(seed), moves = List<Move>()
  var visits = List.filled(Stop.all.size, 0)
  while moves.size < limit and not model.is_over {
    visits[Int(model.stop)] += 1
    move = model.whim(visits, edit rng)
    model.play(move)
    moves.push(move)
  }

  moves
}
