// Chooses what the player hears.
import storage
import ../rules/notes { Chord }
import ../rules/sounds { Call }
import ../rules/strikes { Strike, Wave }
import ../rules/valley { width }
import ../rules/villagers { alarm_raised_by }
import ./speaker { Cue, Speaker }

live muting = storage.slot("clapper-muted", false)
pub live is_muted = @muting.value

pub fn toggle_mute() {
  @muting.set(not @is_muted)
  if @is_muted { Speaker.hush() }
}

fn play(cue: Cue) {
  if not @is_muted { Speaker.play(cue) }
}

// A chord is heard by itself, so that two can be compared by ear.
pub fn play_chord(chord: Chord) {
  Speaker.hush()
  play(Cue { notes: chord.notes(), timbre: :bronze, volume: 0.6 })
}

pub fn play_call(call: Call) {
  Speaker.hush()
  play(Cue { notes: [call.pitch], timbre: :iron, strokes: call.strokes, volume: 0.5 })
}

// An alarm is fainter than the strike, and comes from its own side of the valley.
pub fn play_wave(strike: Strike, wave: Wave) {
  call = wave.sound.call
  if wave.cause is some(cause) and alarm_raised_by(cause.signal) is some(alarm) {
    pan = (3.0 * F64(wave.sound.from.x - strike.thing.stop.at.x) / width).clamp(-0.8, 0.8)
    play(Cue {
      notes: [call.pitch],
      timbre: alarm.timbre,
      strokes: call.strokes,
      volume: 0.45,
      pan,
    })
  } else {
    play(Cue { notes: strike.notes, timbre: strike.thing.timbre, strokes: call.strokes })
  }
}
