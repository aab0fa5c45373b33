// What the claims mean by "the strike that began it", and the proof that the ending has that one.
// The definition goes by who was doing what as each sound went out, and never reads `begun_by`.
import ./day { Day }
import ./strikes { Disturbance, Strike }
import ./villagers { Signal }

// Whether a sound went out no later than another. Each is a strike's index and a wave's.
spec fn is_no_later(strike: Int, wave: Int, other_strike: Int, other_wave: Int) -> Bool {
  strike < other_strike or (strike == other_strike and wave <= other_wave)
}

// As of one sound, the errand dates from strikes[first]. A sound of that strike found its villager
// doing something else and sent them on it, and every sound of a later strike found them still on
// it.
spec fn dates_from(first: Int, signal: Signal, strikes: [Strike], strike: Int, wave: Int) -> Bool {
  0 <= first <= strike
    and (any w, heard in strikes[first].waves {
      is_no_later(first, w, strike, wave)
        and heard.reactions.has(signal)
        and not heard.before.is_running(signal)
    })
    and every s in 0..strikes.size {
      every w, later in strikes[s].waves {
        if s > first and is_no_later(s, w, strike, wave) { later.before.is_running(signal) }
      }
    }
}

proof fn traces_back(day: Day, signal: Signal, strike: Int, wave: Int) {
  require 0 <= strike < day.strikes.size and 0 <= wave < day.strikes[strike].waves.size

  claim if day.strikes[strike].waves[wave].after.beginning(signal) is some(number) {
    dates_from(number - 1, signal, day.strikes, strike, wave)
  }

  decreases (strike, wave)

  heard = day.strikes[strike].waves[wave]
  number = heard.after.beginning(signal) else return
  if not heard.before.is_running(signal) {
    prove number == strike + 1 and heard.reactions.has(signal)
    return
  }

  // It's the errand that the sound before this one left them on.
  prove heard.before.beginning(signal) == number
  if wave > 0 {
    traces_back(day, signal, strike, wave - 1)
  } else {
    last = day.strikes[strike - 1].waves.size - 1
    traces_back(day, signal, strike - 1, last)
  }
}

// Every disturbance names the exact strike that began it, however often it was renewed.
pub proof fn names_its_beginning(day: Day, strike: Int, one: Disturbance) {
  require 0 <= strike < day.strikes.size and one.wave < day.strikes[strike].waves.size
  require day.strikes[strike].waves[one.wave].reactions.has(one.signal)

  claim dates_from(
    day.strikes[strike].beginning(one) - 1,
    one.signal,
    day.strikes,
    strike,
    one.wave,
  )

  traces_back(day, one.signal, strike, one.wave)
}
