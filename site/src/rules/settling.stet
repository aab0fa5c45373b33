// What the claims mean by a strike that settles a dare, and the proofs that a standing lasts and
// agrees with the ending. The definition reads only what each wave did, so keep it apart from the
// code in dares.stet.
import ./beginnings { names_its_beginning }
import ./dares { Dare, Rumor, Standing }
import ./day { Day }
import ./strikes { Disturbance, Strike }
import ./villagers { alarm_raised_by }

pub spec fn settles(strike: Strike, dare: Dare) -> Bool {
  match dare {
    :muddle(signals) => every signal in signals {
      strike.waves[strike.waves.size - 1].after.by_villager.get(signal.who) is some(errand)
        and errand.signal == signal
        and errand.until > strike.time + 10
    }
    :rumor(rumor) => any wave in strike.waves {
      wave.cause is some(cause)
        and alarm_raised_by(cause.signal) == rumor.alarm
        and wave.reactions.has(rumor.errand)
        and not wave.before.is_running(rumor.errand)
    }
    :secret(signal) => any wave in strike.waves { wave.reactions.has(signal) }
  }
}

// No earlier wave of the strike was taken for that signal.
pub spec fn is_first_taking(strike: Strike, one: Disturbance) -> Bool {
  one.strike == strike.number
    and one.wave < strike.waves.size
    and strike.waves[one.wave].reactions.has(one.signal)
    and every w in 0..one.wave { not strike.waves[w].reactions.has(one.signal) }
}

spec fn is_first_to_settle(number: Int, dare: Dare, strikes: [Strike]) -> Bool {
  1 <= number <= strikes.size
    and settles(strikes[number - 1], dare)
    and every i in 0..number - 1 { not settles(strikes[i], dare) }
}

pub spec fn stands(dare: Dare, day: Day, standing: Standing) -> Bool {
  is_unsettled = every strike in day.strikes { not settles(strike, dare) }
  match standing {
    :won(number) => dare is not :secret(_) and is_first_to_settle(number, dare, day.strikes)
    :lost(by) => dare == :secret(by.signal)
      and is_first_to_settle(by.strike, dare, day.strikes)
      and is_first_taking(day.strikes[by.strike - 1], by)
    :open => is_unsettled and not day.is_over
    :kept => is_unsettled and day.is_over and dare is :secret(_)
    :not_won => is_unsettled and day.is_over and dare is not :secret(_)
  }
}

// Once settled, a dare stays so. The first two conditions are what Day.play claims of any move.
pub proof fn stays_settled(dare: Dare, day: Day, later: Day, now: Standing, next: Standing) {
  require day.strikes.size <= later.strikes.size
    and every i, strike in day.strikes { identical(later.strikes[i], strike) }
  require not day.is_over or identical(later, day)
  require stands(dare, day, now) and stands(dare, later, next)

  claim now == :open or next == now
}

// The ending tells of the disturbance that lost a secret as begun by that very strike.
pub proof fn loss_is_begun_there(dare: Dare, day: Day, by: Disturbance) {
  require stands(dare, day, :lost(by))

  claim day.strikes[by.strike - 1].beginning(by) == by.strike

  names_its_beginning(day, by.strike - 1, by)
}

// The ending tells of a rumor's errand as begun by the strike that won it, on hearing its alarm.
pub proof fn rumor_is_begun_there(rumor: Rumor, day: Day, number: Int) {
  require stands(:rumor(rumor), day, :won(number))

  claim any wave in day.strikes[number - 1].waves {
    wave.cause is some(cause)
      and alarm_raised_by(cause.signal) == rumor.alarm
      and wave.reactions.has(rumor.errand)
      and wave.after.beginning(rumor.errand) == number
  }

  strike = day.strikes[number - 1]
  prove strike.number == number
  prove every wave in strike.waves {
    if wave.reactions.has(rumor.errand) and not wave.before.is_running(rumor.errand) {
      wave.after.beginning(rumor.errand) == number
    }
  }
}
