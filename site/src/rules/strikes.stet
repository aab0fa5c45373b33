// A strike, and all that comes of it as villagers pass the word on.
import ./bells { Tuning }
import ./errands { Errands, reactions_to }
import ./hearing { can_hear, is_closest }
import ./notes { Note }
import ./sounds { Sound, Strokes }
import ./things { Thing }
import ./villagers { Signal, Villager }

// An alarm was raised because someone took the earlier wave at this index for this signal.
pub data Cause { wave: Size, signal: Signal }

// One sound going out over the valley, with everyone's errands before and after it.
pub type Wave {
  pub readonly sound: Sound,
  pub readonly cause: Cause?,
  pub readonly before: Errands,
  pub readonly reactions: List<Signal>,
  pub readonly after: Errands,
}
  claim @reactions == reactions_to(@sound, @before)
  // Whoever reacts was within earshot, and goes on the very errand that's reported.
  claim every signal in @reactions {
    can_hear(signal.who, @sound, @before)
      and is_closest(signal, @sound.call)
      and @after.is_running(signal)
  }
  // All who can hear it react, and nobody else leaves what they were doing.
  claim every villager: Villager {
    if can_hear(villager, @sound, @before) {
      @after.by_villager.get(villager) is some(errand)
        and errand.signal.who == villager
        and @reactions.has(errand.signal)
    } else {
      @after.by_villager.get(villager) == @before.by_villager.get(villager)
    }
  }

fn Wave.new(sound: Sound, cause: Cause?, before: Errands, strike: Int, until: Int) -> Wave {
  claim result.sound == sound and result.cause == cause and identical(result.before, before)
  claim every signal in result.reactions {
    result.after.by_villager.get(signal.who)?.until == until
  }

  claim keeps_beginnings(result, strike)

  var after = before
  reactions = after.hear(sound, strike, until)
  Wave { sound, cause, before, reactions, after }
}

pub type Strike {
  pub readonly number: Int,
  pub readonly time: Int,
  pub readonly thing: Thing,
  pub readonly strokes: Strokes,
  pub readonly notes: List<Note>,
  pub readonly waves: List<Wave>,
}
  // The first wave is the strike itself, and every other leads back to it.
  claim @waves.size >= 1 and @waves[0].cause is none
  claim every i in 1..@waves.size { follows_from_earlier(@waves, i) }
  // An alarm is never blamed on a sound that its maker had since dismissed.
  claim every i in 1..@waves.size {
    if @waves[i].cause is some(cause) { has_held(cause.signal, @waves[..i], cause.wave) }
  }
  // Nobody passes the word on twice.
  claim every i in 0..@waves.size {
    if @waves[i].cause is some(cause) { not has_cried(cause.signal.who, @waves[..i]) }
  }
  // Each wave finds the villagers where the last one left them.
  claim every i in 1..@waves.size { identical(@waves[i].before, @waves[i - 1].after) }
  claim every wave in @waves { keeps_beginnings(wave, @number) }

// An errand that was already under way keeps its beginning, and any other is this strike's.
spec fn keeps_beginnings(wave: Wave, strike: Int) -> Bool {
  every signal: Signal {
    if wave.after.beginning(signal) is some(first) {
      first == (wave.before.beginning(signal) else strike)
    }
  }
}

spec fn follows_from_earlier(waves: [Wave], i: Int) -> Bool {
  waves[i].cause is some(cause)
    and cause.wave < i
    and waves[cause.wave].reactions.has(cause.signal)
    and cause.signal.alarm_sound() == waves[i].sound
    and waves[i].before.is_running(cause.signal)
}

spec fn has_cried(villager: Villager, waves: [Wave]) -> Bool {
  any wave in waves { wave.cause is some(cause) and cause.signal.who == villager }
}

spec fn turns_left(waves: [Wave]) -> Int {
  Villager.all.count(villager => not has_cried(villager, waves))
}

proof fn alarm_takes_a_turn(earlier: [Wave], later: [Wave], crier: Villager) {
  require not has_cried(crier, earlier)
  require every one: Villager {
    has_cried(one, later) == (one == crier or has_cried(one, earlier))
  }

  claim 0 <= turns_left(later) < turns_left(earlier)

  count_differs_at(
    Villager.all,
    Int(crier),
    one => not has_cried(one, earlier),
    one => not has_cried(one, later),
  )
}

// Everyone who was roused to raise an alarm has either had their turn or changed their mind.
spec fn is_settled(waves: [Wave]) -> Bool {
  every wave in waves {
    every signal in wave.reactions {
      signal.alarm_sound() is none
        or has_cried(signal.who, waves)
        or not waves[waves.size - 1].after.is_running(signal)
    }
  }
}

// Its villager was on this signal's errand after the wave at `since`, and after each later one.
spec fn has_held(signal: Signal, waves: [Wave], since: Int) -> Bool {
  every i in 0..waves.size {
    if i >= since { waves[i].after.is_running(signal) }
  }
}

spec fn is_nobody_due(waves: [Wave]) -> Bool {
  every i in 0..waves.size {
    every signal in waves[i].reactions {
      signal.alarm_sound() is none or has_cried(signal.who, waves) or not has_held(signal, waves, i)
    }
  }
}

// Whoever dismissed a signal and ended up on its errand anyway must have been roused again.
proof fn last_rousing(waves: [Wave], signal: Signal, roused: Int, upto: Int) {
  require every i in 1..waves.size { identical(waves[i].before, waves[i - 1].after) }
  require 0 <= roused <= upto < waves.size
  require waves[roused].reactions.has(signal) and waves[upto].after.is_running(signal)
  require has_held(signal, waves, upto)

  claim any i in 0..waves.size {
    waves[i].reactions.has(signal) and has_held(signal, waves, i)
  }

  if not waves[upto].reactions.has(signal) { last_rousing(waves, signal, roused, upto - 1) }
}

proof fn settles(waves: [Wave]) {
  require every i in 1..waves.size { identical(waves[i].before, waves[i - 1].after) }
  require is_nobody_due(waves)

  claim is_settled(waves)

  prove every i in 0..waves.size {
    every signal in waves[i].reactions {
      signal.alarm_sound() is none
        or has_cried(signal.who, waves)
        or not waves[waves.size - 1].after.is_running(signal)
    }
  } by {
    if waves[waves.size - 1].after.is_running(signal) {
      last_rousing(waves, signal, i, waves.size - 1)
    }
  }
}

// After these waves, a villager who could hear none of them is as they were. Anyone else is on the
// errand of one of the reactions, `until` the given time.
pub spec fn is_accounted_for(villager: Villager, waves: [Wave], until: Int) -> Bool {
  outcome = waves[waves.size - 1].after.by_villager.get(villager)
  if any wave in waves { can_hear(villager, wave.sound, wave.before) } {
    outcome is some(errand)
      and errand.signal.who == villager
      and errand.until == until
      and any wave in waves { wave.reactions.has(errand.signal) }
  } else {
    outcome == waves[0].before.by_villager.get(villager)
  }
}

// `errands` are those under way beforehand, and the new ones last `until` the given time.
pub fn Strike.new(
  number: Int,
  time: Int,
  thing: Thing,
  strokes: Strokes,
  tuning: Tuning,
  errands: Errands,
  until: Int,
) -> Strike {
  claim (result.number, result.time, result.thing, result.strokes) == (number, time, thing, strokes)
  claim result.notes == thing.notes(tuning)
  claim result.waves[0].sound == thing.sound(tuning, strokes)
    and identical(result.waves[0].before, errands)
  claim every villager: Villager { is_accounted_for(villager, result.waves, until) }
  claim is_settled(result.waves)
  claim terminates

  var waves: List<Wave> = [Wave(thing.sound(tuning, strokes), none, errands, number, until)]
  while next_alarm(waves) is some((cause, sound)) {
    invariant every villager: Villager { is_accounted_for(villager, waves, until) }
    decreases turns_left(waves)

    spec earlier = waves
    waves.push(Wave(sound, cause, waves[waves.size - 1].after, number, until))
    proof alarm_takes_a_turn(earlier, waves, cause.signal.who)
  }

  proof settles(waves)
  Strike { number, time, thing, strokes, notes: thing.notes(tuning), waves }
}

// Villagers raise their alarms in the order that they were roused, unless they've changed their
// minds since. Each does so at most once for a strike, so every uproar ends.
fn next_alarm(waves: [Wave]) -> (Cause, Sound)? {
  claim if result is some((cause, sound)) {
    cause.wave < waves.size
      and waves[cause.wave].reactions.has(cause.signal)
      and cause.signal.alarm_sound() == sound
      and has_held(cause.signal, waves, cause.wave)
      and not has_cried(cause.signal.who, waves)
  } else {
    is_nobody_due(waves)
  }

  for i, wave in waves {
    for signal in wave.reactions {
      sound = signal.alarm_sound() else continue
      has_had_turn =
        waves.any(other => other.cause is some(cause) and cause.signal.who == signal.who)
      if waves[i..].all(later => later.after.is_running(signal)) and not has_had_turn {
        return (Cause { wave: i, signal }, sound)
      }
    }
  }

  none
}

pub fn Strike.outcome(self) -> Errands { @waves[@waves.size - 1].after }

// One villager's reaction, with the number of the strike that it came of and the index of the wave
// that they heard.
pub data Disturbance { strike: Int, wave: Size, signal: Signal }

pub fn Strike.disturbances(self) -> List<Disturbance> {
  // These are all of this strike's reactions, and no others.
  claim every one in result {
    one.strike == @number and one.wave < @waves.size and @waves[one.wave].reactions.has(one.signal)
  }

  claim every wave in 0..@waves.size {
    every signal in @waves[wave].reactions {
      result.has(Disturbance { strike: @number, wave, signal })
    }
  }

  claim result.size == @waves.sum(wave => wave.reactions.size)
  claim every i in 1..result.size { result[i - 1].wave <= result[i].wave }

  var found = List<Disturbance>()
  for wave in 0..@waves.size {
    found.append(@waves[wave].reactions.map(signal => Disturbance {
      strike: @number,
      wave,
      signal,
    }))
  }

  found
}

// Whether its villager was already on that errand.
pub fn Strike.is_renewal(self, disturbance: Disturbance) -> Bool {
  @waves[disturbance.wave].before.is_running(disturbance.signal)
}

// The number of the strike since which its villager has held to that signal without a break.
pub fn Strike.beginning(self, disturbance: Disturbance) -> Int {
  require disturbance.wave < @waves.size
    and @waves[disturbance.wave].reactions.has(disturbance.signal)
  claim never panics

  @waves[disturbance.wave].after.beginning(disturbance.signal)
    else panic("a reaction starts or renews an errand")
}

// Whether this reaction went on to raise an alarm.
pub fn Strike.is_passed_on(self, disturbance: Disturbance) -> Bool {
  @waves.any(wave => wave.cause == Cause { wave: disturbance.wave, signal: disturbance.signal })
}

// The signals whose alarms carried this strike as far as a wave, earliest first.
pub fn Strike.chain_to(self, wave: Size) -> List<Signal> {
  // It begins with someone who heard the strike itself, each of the rest heard the one before, and
  // the last of them made this wave.
  claim result.is_empty() == (wave == 0)
  claim if result.first() is some(first) { @waves[0].reactions.has(first) }
  claim every i in 1..result.size {
    any link in @waves {
      link.cause?.signal == result[i - 1] and link.reactions.has(result[i])
    }
  }

  claim result.last() == @waves[wave].cause?.signal

  cause = @waves[wave].cause else return []
  @chain_to(cause.wave) + [cause.signal]
}
