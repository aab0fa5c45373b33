// A day's three dares, and how each of them stands. They only watch a day, and never change it.
import json { Json }
import ./day { Day, move_length }
import ./settling { is_first_taking, settles, stands }
import ./strikes { Disturbance, Strike }
import ./things { things_at }
import ./villagers { Alarm, Signal, alarm_raised_by, road_opened_by }

// Three villagers' errands, to have under way all at once.
pub type Muddle = [Signal; 3]

// An errand for an alarm to begin.
pub data Rumor { alarm: Alarm, errand: Signal }

// The secret is a signal that nothing may be taken for.
pub data Dares { muddle: Muddle, rumor: Rumor, secret: Signal }
pub Dares is Json

// Whether the alarm could reach its villager when they're off that errand, and be taken for it.
fn Rumor.is_possible(self) -> Bool {
  crier = @alarm.raised_for()
  sound = crier.alarm_sound() else panic("a crier has an alarm")
  who = @errand.who
  places = [who.post] + who.signals().filter(signal => signal != @errand).map(signal => signal.to)
  who != crier.who and who.interpret(sound.call) == @errand and places.any(at => sound.reaches(at))
}

// A belfry has just one road, and just one errand opens it.
fn opens_a_belfry(signal: Signal) -> Bool {
  road_opened_by(signal) is some(road) and things_at(road.to).any(thing => thing.tone is :bell(_))
}

// Each dare is possible, and the secret isn't plainly needed for the others or for getting home.
// This doesn't ask how dares are drawn, so a change to that can't spoil a kept day.
pub fn Dares.make_sense(self) -> Bool {
  [first, second, third] = @muddle
  is_secret_needed = @muddle.has(@secret)
    or @rumor.errand == @secret
    or @rumor.alarm.raised_for() == @secret
    or opens_a_belfry(@secret)
  first.who != second.who
    and first.who != third.who
    and second.who != third.who
    and @rumor.is_possible()
    and not is_secret_needed
}

pub type Dare = muddle(Muddle) | rumor(Rumor) | secret(Signal)

pub fn Dares.each(self) -> List<Dare> { [:muddle(@muddle), :rumor(@rumor), :secret(@secret)] }

// `strike` is a strike's number.
pub type Standing = open | won(strike: Int) | lost(by: Disturbance) | kept | not_won

// The number of the strike that settled it, if one did.
pub fn Standing.strike(self) -> Int? {
  match self {
    :won(strike) => strike
    :lost(by) => by.strike
    :open | :kept | :not_won => none
  }
}

// The rumor that a disturbance makes true, if it's an alarm's doing and isn't a renewal.
pub fn rumor_in(strike: Strike, disturbance: Disturbance) -> Rumor? {
  cause = try strike.waves[disturbance.wave].cause
  if strike.is_renewal(disturbance) { return none }
  Rumor { alarm: try alarm_raised_by(cause.signal), errand: disturbance.signal }
}

fn Dare.settled_by(self, strike: Strike) -> Standing? {
  claim (result is not none) == settles(strike, self)
  claim if result is some(standing) {
    if self is :secret(signal) {
      standing is :lost(by) and by.signal == signal and is_first_taking(strike, by)
    } else {
      standing == :won(strike.number)
    }
  }

  is_won = match self {
    :muddle(signals) => {
      var errands = strike.outcome()
      errands.finish_by(strike.time + move_length)
      signals.all(signal => errands.is_running(signal))
    }
    :rumor(rumor) => strike.disturbances().any(one => rumor_in(strike, one) == rumor)
    :secret(signal) =>
      return :lost(try strike.disturbances().first_where(one => one.signal == signal))
  }

  if is_won { :won(strike.number) } else { none }
}

pub fn Dare.standing(self, day: Day) -> Standing {
  claim stands(self, day, result)

  for strike in day.strikes {
    if @settled_by(strike) is some(standing) { return standing }
  }

  if not day.is_over { :open } else if self is :secret(_) { :kept } else { :not_won }
}

// A kept secret counts as won.
pub fn Dares.count_won(self, day: Day) -> Int {
  spec muddle = if Dare.muddle(@muddle).standing(day) is :won(_) { 1 } else { 0 }
  spec rumor = if Dare.rumor(@rumor).standing(day) is :won(_) { 1 } else { 0 }
  spec secret = if Dare.secret(@secret).standing(day) is :kept { 1 } else { 0 }
  claim result == muddle + rumor + secret

  @each().count(dare => dare.standing(day) is :won(_) | :kept)
}
