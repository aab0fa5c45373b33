// Works out the samples of one stroke, as a sum of sine waves that die away.
import math { tau }
import ../rules/notes { Note }
import ../rules/things { Timbre }

pub const sample_rate = 32_000

const peak = 0.8

// After its `seconds`, a partial has fallen to a thousandth of its level.
data Partial { hertz: F64, level: F64, seconds: F64 }

table ring_seconds(timbre: Timbre) -> F64 {
  :bronze => 10.0
  :iron   => 3.5
  :tin    => 2.2
  :stone  => 1.6
  :wood   => 1.1
  :breath => 0.9
}

// The multiples of its pitch that a material adds as it's struck. They give it its character.
table clang_ratios(timbre: Timbre) -> List<F64> {
  :bronze => [5.43, 6.79, 8.21, 10.9]
  :iron   => [2.76, 5.4, 8.93, 13.3]
  :tin    => [1.59, 2.14, 2.65, 3.16, 4.06, 5.31, 7.7]
  :stone  => [3.93, 6.3, 9.2]
  :wood   => [2.57, 4.1, 5.9]
  :breath => [2.0, 3.0, 4.0, 5.0]
}

// A struck thing's clang is gone in a moment, and leaves just the notes that the clues speak of.
fn partials(notes: [Note], timbre: Timbre) -> List<Partial> {
  seconds = ring_seconds(timbre)
  var found = List<Partial>()
  for i, note in notes {
    level = 1.0 / (1.0 + 0.3 * F64(i))
    found.push(Partial { hertz: note.hertz, level, seconds })

    // Nothing is cast perfectly round, so each note has a twin that it slowly beats against.
    found.push(Partial { hertz: note.hertz + 0.9 + 0.4 * F64(i), level: level / 4.0, seconds })
  }

  clang_seconds = if timbre == :breath { seconds } else { seconds / 6.0 }
  for i, ratio in clang_ratios(timbre) {
    fade = 1.0 + 0.35 * F64(i)
    found.push(Partial {
      hertz: notes[0].hertz * ratio,
      level: 0.5 / fade,
      seconds: clang_seconds / fade,
    })
  }

  found
}

// Each sample follows from the two before it, which is far cheaper than taking a sine.
fn add_partial(edit samples: [F64], partial: Partial) {
  turn = tau * partial.hertz / sample_rate
  decay = (0.001).pow(1.0 / (partial.seconds * sample_rate))
  (pull, drag) = (2.0 * decay * turn.cos(), decay * decay)
  var current = 0.0, next = partial.level * decay * turn.sin()
  for i in 0..samples.size {
    samples[i] += current
    (current, next) = (next, pull * next - drag * current)
  }
}

fn sample_count(seconds: F64) -> Size {
  (seconds * sample_rate).to_int_clamped(0, 60 * sample_rate)
}

pub fn render(notes: [Note], timbre: Timbre) -> List<F32> {
  require not notes.is_empty()

  var samples = List.filled(sample_count(ring_seconds(timbre)), 0.0)
  for partial in partials(notes, timbre) {
    add_partial(edit samples[..sample_count(partial.seconds)], partial)
  }

  // A blown note swells, and a struck one starts just gently enough not to click.
  attack = sample_count(if timbre == :breath { 0.15 } else { 0.001 })
  for i in 0..attack { samples[i] *= F64(i) / F64(attack) }

  var loudest = 0.0
  for sample in samples { loudest = max(loudest, sample.abs()) }

  samples.map(sample => F32(sample * peak / loudest))
}
