// One game: where the clapper is, what it has struck, and the moves that it can make.
import json { Json }
import ./bells { Tuning }
import ./errands { Errands, unfinished_at }
import ./sounds { Strokes }
import ./strikes { Strike, is_accounted_for }
import ./things { Thing }
import ./valley { Road, Stop, road_between }
import ./villagers { Signal, Villager }

// These are all in minutes.
pub const dawn = 6 * 60
pub const move_length = 10
pub const errand_length = 60

pub type Move = walk(to: Stop) | strike(thing: Thing, strokes: Strokes) | rest | stay_for_good
pub Move is Json

pub type Day {
  pub readonly tuning: Tuning,
  pub readonly time: Int = dawn,
  pub readonly stop: Stop = :ditch,
  pub readonly errands: Errands = Errands {},
  pub readonly strikes: List<Strike> = [],
  pub readonly is_over: Bool = false,
}
  // A strike's number names it alone, and it's on record with the sound that it really made.
  claim every i, strike in @strikes {
    strike.number == i + 1
      and strike.notes == strike.thing.notes(@tuning)
      and strike.waves[0].sound == strike.thing.sound(@tuning, strike.strokes)
  }
  // Nobody is on an errand unless it's on record as their reaction to a strike in the last hour.
  claim every villager: Villager {
    if @errands.by_villager.get(villager) is some(errand) {
      errand.signal.who == villager and @time < errand.until and any strike in @strikes {
        errand.until == strike.time + 70
          and any wave in strike.waves { wave.reactions.has(errand.signal) }
      }
    }
  }
  claim every strike in @strikes { strike.time + 10 <= @time }
  // Between strikes, no errand starts or changes its beginning.
  claim is_left_by(@strikes, @strikes.size, @errands)
  claim every i, strike in @strikes { is_left_by(@strikes, i, strike.waves[0].before) }
  // Nobody ends up in the wrong bell.
  claim if @is_over {
    any strike in @strikes {
      strike.thing.stop == @stop and strike.notes == @tuning.memory.notes()
    }
  }

// Each of these errands was under way, with the same beginning, as the first `count` strikes ended.
spec fn is_left_by(strikes: [Strike], count: Int, errands: Errands) -> Bool {
  every signal: Signal {
    if errands.beginning(signal) is some(first) {
      count > 0 and strikes[count - 1].outcome().beginning(signal) == first
    }
  }
}

pub fn Day.new(tuning: Tuning) -> Day { Day { tuning } }

fn has_rung_true(strikes: [Strike], stop: Stop, tuning: Tuning) -> Bool {
  strikes.any(strike => strike.thing.stop == stop and strike.thing.tone == :bell(tuning.home))
}

pub fn Day.allows(self, move: Move) -> Bool {
  spec is_possible = match move {
    :walk(to) => any road: Road { road_between(@stop, to) == road and @errands.is_open(road) }
    :strike(thing, _) => thing.stop == @stop
    :rest => true
    :stay_for_good => any strike in @strikes {
      strike.thing.stop == @stop and strike.notes == @tuning.memory.notes()
    }
  }

  claim result == (is_possible and not @is_over)

  if @is_over { return false }
  match move {
    :walk(to) => road_between(@stop, to) is some(road) and @errands.is_open(road)
    :strike(thing, _) => thing.stop == @stop
    :rest => true
    :stay_for_good => has_rung_true(@strikes, @stop, @tuning)
  }
}

pub fn Day.play(edit self, move: Move) {
  claim if not (old self).allows(move) { identical(self, old self) }

  // The remembered chord never changes, and neither does the past.
  claim identical(@tuning, old @tuning)
  claim every i, strike in old @strikes { identical(@strikes[i], strike) }
  claim if (old self).allows(move) and move is :strike(thing, strokes) {
    @strikes.size == old @strikes.size + 1
      and @strikes.last() is some(latest)
      and (latest.thing, latest.strokes, latest.time) == (thing, strokes, old @time)
      and latest.waves[0].before == old @errands
  } else {
    @strikes.size == old @strikes.size
  }

  // Only a hop moves the clapper, only staying ends the day, and each move takes its own time.
  claim if (old self).allows(move) {
    match move {
      :walk(to) => @stop == to and @time == old @time + 10 and not @is_over
      :strike(_, _) => @stop == old @stop and @time == old @time + 10 and not @is_over
      :rest => @stop == old @stop and @time == old @time + 60 and not @is_over
      :stay_for_good => @stop == old @stop and @time == old @time and @is_over
    }
  }

  // A strike leaves everyone as its last wave did. Apart from that, errands only run out.
  claim every villager: Villager {
    if (old self).allows(move) and move is :strike(_, _) {
      @strikes.last() is some(latest)
        and is_accounted_for(villager, latest.waves, @time + 60)
        and @errands.by_villager.get(villager)
          == unfinished_at(@time, latest.waves[latest.waves.size - 1].after, villager)
    } else {
      @errands.by_villager.get(villager) == unfinished_at(@time, old @errands, villager)
    }
  }

  // However bad the uproar, lying still sends everyone back to their post.
  claim if move is :rest and not @is_over {
    every villager: Villager { not @errands.by_villager.has(villager) }
  }

  if not @allows(move) { return }
  match move {
    :walk(to) => {
      @stop = to
      pass_time(move_length, edit @time, edit @errands)
    }
    :strike(thing, strokes) => @strike(thing, strokes)
    :rest => pass_time(errand_length, edit @time, edit @errands)
    :stay_for_good => @is_over = true
  }
}

fn Day.strike(edit self, thing: Thing, strokes: Strokes) {
  until = @time + move_length + errand_length
  strike = Strike(@strikes.size + 1, @time, thing, strokes, @tuning, @errands, until)
  @errands = strike.outcome()
  @strikes.push(strike)
  pass_time(move_length, edit @time, edit @errands)
}

// This takes just the fields, since a Day's claims don't hold in the middle of a move.
fn pass_time(minutes: Int, edit time: Int, edit errands: Errands) {
  time += minutes
  errands.finish_by(time)
}

pub fn play_all(tuning: Tuning, moves: [Move]) -> Day {
  claim identical(result.tuning, tuning)

  var day = Day(tuning)
  for move in moves { day.play(move) }

  day
}
