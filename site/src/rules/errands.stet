// Who is away on what errand, how a sound changes that, and what it does to the roads.
import ./hearing { can_hear, whereabouts }
import ./sounds { Sound }
import ./valley { Point, Road }
import ./villagers { Signal, Villager, road_closed_by, road_opened_by }

// A time is a count of minutes from the first day's midnight, and `begun_by` is a strike's number.
pub data Errand { signal: Signal, until: Int, begun_by: Int }

pub data Errands { by_villager: Map<Villager, Errand> = Map() }

pub fn Errands.of(self, villager: Villager) -> Errand? { @by_villager.get(villager) }

pub fn Errands.position(self, villager: Villager) -> Point {
  claim result == whereabouts(villager, self)

  if @of(villager) is some(errand) { errand.signal.to } else { villager.post }
}

pub fn Errands.is_running(self, signal: Signal) -> Bool {
  claim result == (@by_villager.get(signal.who) is some(errand) and errand.signal == signal)

  @of(signal.who)?.signal == signal
}

// The number of the strike that began this signal's errand, if that's under way.
pub fn Errands.beginning(self, signal: Signal) -> Int? {
  if @is_running(signal) { @of(signal.who)?.begun_by } else { none }
}

// A signal that someone's already acting on renews their errand, which keeps its beginning.
fn Errands.errand_for(self, signal: Signal, strike: Int, until: Int) -> Errand {
  Errand { signal, until, begun_by: @beginning(signal) else strike }
}

// Nobody is startled by their own alarm.
pub fn Errands.notices(self, villager: Villager, sound: Sound) -> Bool {
  claim result == can_hear(villager, sound, self)

  sound.reaches(@position(villager)) and sound.maker != villager
}

// Sends everyone within earshot on an errand, even if they were busy with another. Returns what
// each of them took the sound for.
pub fn Errands.hear(edit self, sound: Sound, strike: Int, until: Int) -> List<Signal> {
  claim result == reactions_to(sound, old self)
  claim every villager: Villager {
    if (old self).notices(villager, sound) {
      @of(villager) == (old self).errand_for(villager.interpret(sound.call), strike, until)
    } else {
      @of(villager) == (old self).of(villager)
    }
  }

  reactions = reactions_to(sound, self)
  hearers = @within_earshot(sound)
  for i, hearer in hearers {
    invariant every villager: Villager {
      if hearers[..i].has(villager) {
        @of(villager) == (old self).errand_for(villager.interpret(sound.call), strike, until)
      } else {
        @of(villager) == (old self).of(villager)
      }
    }

    @by_villager[hearer] = @errand_for(hearer.interpret(sound.call), strike, until)
  }

  reactions
}

pub fn Errands.within_earshot(self, sound: Sound) -> List<Villager> {
  claim every villager: Villager { result.has(villager) == @notices(villager, sound) }

  claim every later in 0..result.size {
    every earlier in 0..later { result[earlier] != result[later] }
  }

  Villager.all.filter(villager => @notices(villager, sound))
}

pub fn reactions_to(sound: Sound, errands: Errands) -> List<Signal> {
  claim every signal: Signal {
    result.has(signal)
      == (errands.notices(signal.who, sound) and signal == signal.who.interpret(sound.call))
  }

  // Nobody reacts twice to one sound.
  claim every later in 0..result.size {
    every earlier in 0..later { result[earlier].who != result[later].who }
  }

  errands.within_earshot(sound).map(villager => villager.interpret(sound.call))
}

pub spec fn unfinished_at(time: Int, errands: Errands, villager: Villager) -> Errand? {
  if errands.by_villager.get(villager) is some(errand) and time < errand.until {
    errand
  } else {
    none
  }
}

pub fn Errands.finish_by(edit self, time: Int) {
  claim every villager: Villager {
    @by_villager.get(villager) == unfinished_at(time, old self, villager)
  }

  @by_villager.retain((_, errand) => errand.until > time)
}

// The errands that stand in a road's way, with the soonest to end first.
pub fn Errands.blocking(self, road: Road) -> List<Errand> {
  claim every errand: Errand {
    result.has(errand)
      == (road_closed_by(errand.signal) == road and @of(errand.signal.who) == errand)
  }

  claim every i in 1..result.size { result[i - 1].until <= result[i].until }

  signals = Signal.all.filter(signal => road_closed_by(signal) == road and @is_running(signal))
  signals.filter_map(signal => @of(signal.who)).sorted_by(errand => errand.until)
}

// Whether a road is free of its usual obstacle.
pub fn Errands.clears(self, road: Road) -> Bool {
  road.obstacle is none
    or Signal.all.any(signal => road_opened_by(signal) == road and @is_running(signal))
}

pub fn Errands.is_open(self, road: Road) -> Bool {
  spec is_opened = any signal: Signal { road_opened_by(signal) == road and @is_running(signal) }
  spec is_blocked = any signal: Signal { road_closed_by(signal) == road and @is_running(signal) }
  claim result == ((road.obstacle is none or is_opened) and not is_blocked)

  @clears(road) and @blocking(road).is_empty()
}

// When a road will next open or shut if nothing more is struck, or none if it never will.
pub fn Errands.next_change(self, road: Road) -> Int? {
  var later = self
  for time in @by_villager.values().map(errand => errand.until).sorted() {
    later.finish_by(time)
    if later.is_open(road) != @is_open(road) { return time }
  }

  none
}
