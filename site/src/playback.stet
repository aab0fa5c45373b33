// The rules settle a strike at once. This plays it out a wave at a time, for the eye and the ear.
import ./audio/player
import ./audio/speaker { stroke_gap }
import ./rules/strikes { Disturbance, Strike }

const travel_time = 500ms
const errand_time = 1300ms

// A wave has landed once its last stroke has reached those who can hear it.
pub data Progress { strike: Strike, wave: Size, has_landed: Bool }

pub var progress: Progress? = none

pub live wave = @progress.map(now => now.strike.waves[now.wave])
pub live errands = if @progress?.has_landed == true { @wave?.after } else { @wave?.before }

pub fn has_shown(disturbance: Disturbance) -> Bool {
  now = @progress else return true
  disturbance.wave < now.wave or (disturbance.wave == now.wave and now.has_landed)
}

pub action show(strikes: List<Strike>) {
  restart if running

  for strike in strikes {
    for i, sounding in strike.waves {
      @progress = Progress { strike, wave: i, has_landed: false }
      player.play_wave(strike, sounding)
      await sleep(stroke_gap * sounding.sound.call.strokes + travel_time)
      @progress = Progress { strike, wave: i, has_landed: true }
      if not sounding.reactions.is_empty() { await sleep(errand_time) }
    }
  }

  @progress = none
}

pub fn skip() {
  show.stop()
  @progress = none
}
