// Plays synthesized strokes. It's a port, so that a test can listen in.
import browser
import ../rules/notes { Note }
import ../rules/sounds { Strokes }
import ../rules/things { Timbre }
import ./synth

// `pan` runs from -1 on the left to 1 on the right.
pub data Cue {
  notes: List<Note>,
  timbre: Timbre,
  strokes: Strokes = 1,
  volume: F64 = 1.0,
  pan: F64 = 0.0,
}

pub const stroke_gap = 360ms

// Each cue starts this many seconds late, which gives a new limiter time to settle.
const lead = 0.03

pub port Speaker {
  play(cue: Cue)

  // Cuts off whatever is ringing, and the strokes that are still to come.
  hush()
}

// All sounds go in at `input`, and leave by `output` with an echo from the hills. `ringing` has
// the volume control of the latest cue for each set of notes.
data Mixer {
  context: AudioContext,
  input: GainNode,
  output: GainNode,
  ringing: Map<List<Note>, GainNode> = Map(),
}

// A compressor starts out clamped, which would smother the first stroke. So it lets go quickly
// until that stroke is due, and at its usual pace afterward.
fn new_limiter(context: AudioContext) -> DynamicsCompressorNode {
  limiter = DynamicsCompressorNode(context, threshold: -12, release: 0)
  limiter.release.set_value_at_time(0.25, context.current_time + lead)
  limiter
}

fn Mixer.new(context: AudioContext) -> Mixer {
  (input, output) = (GainNode(context, gain: 0.7), GainNode(context))
  limiter = new_limiter(context)
  delay = DelayNode(context, delay_time: 0.13)
  muffle = BiquadFilterNode(context, type: :lowpass, frequency: 1500)
  echo = GainNode(context, gain: 0.22)
  input.connect(limiter)
  input.connect(delay)
  delay.connect(muffle)
  muffle.connect(echo)
  echo.connect(delay)
  echo.connect(limiter)
  limiter.connect(output)
  output.connect(context.destination)
  Mixer { context, input, output }
}

// To stop short would make a click.
fn damp(node: GainNode, time: F64) { node.gain.set_target_at_time(0, time, 0.02) }

// Each stroke damps the one before it. If they rang together, a note that came back out of phase
// would cancel itself, and drop out of the chord.
fn Mixer.play(edit self, cue: Cue) {
  samples = synth.render(cue.notes, cue.timbre)
  buffer = @context.create_buffer(1, samples.size, synth.sample_rate)
  buffer.copy_to_channel(samples, 0)
  volume = GainNode(@context, gain: cue.volume)
  panner = StereoPannerNode(@context, pan: cue.pan)
  volume.connect(panner)
  panner.connect(@input)

  first_start = @context.current_time + lead
  if @ringing.get(cue.notes) is some(earlier) { damp(earlier, first_start) }
  @ringing[cue.notes] = volume

  gap = F64(stroke_gap.ms()) / 1000.0
  for stroke in 0..cue.strokes {
    start = first_start + gap * F64(stroke)
    (source, damper) = (AudioBufferSourceNode(@context, buffer: buffer), GainNode(@context))
    source.connect(damper)
    damper.connect(volume)
    source.start(start)
    if stroke + 1 < cue.strokes { damp(damper, start + gap) }
  }
}

// A phone suspends the sound for a call. If it won't resume yet, the next cue asks again.
action wake(context: AudioContext) {
  restart if running

  await context.resume() catch _ {}
}

// A browser allows sound only after a click or a key press, so the mixer waits for the first cue.
var mixer: Mixer? = none

fn play_aloud(cue: Cue) {
  if @mixer is none and window.supports("AudioContext") { @mixer = Mixer(AudioContext()) }
  edit current = @mixer else return
  if current.context.state != :running { wake(current.context) }
  current.play(cue)
}

action fade_out(retired: Mixer) {
  overlap if running

  damp(retired.output, retired.context.current_time)
  await sleep(300ms)
  retired.output.disconnect()
}

fn replace_mixer() {
  current = @mixer else return
  fade_out(current)
  @mixer = Mixer(current.context)
}

pub data WebAudio {}

pub WebAudio is Speaker {
  fn play(self, cue: Cue) { play_aloud(cue) }
  fn hush(self) { replace_mixer() }
}
