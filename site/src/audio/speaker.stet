// Plays synthesized strokes. It's a port, so that a test can listen in.
import browser
import ../rules/notes { Note }
import ../rules/sounds { Strokes }
import ../rules/things { Timbre }
import ./synth

// `pan` runs from -1 on the left to 1 on the right.
pub data Cue {
  notes: List<Note>,
  timbre: Timbre,
  strokes: Strokes = 1,
  volume: F64 = 1.0,
  pan: F64 = 0.0,
}

pub const stroke_gap = 360ms

pub port Speaker {
  play(cue: Cue)

  // Cuts off whatever is ringing, and the strokes that are still to come.
  hush()
}

// All sounds go in at `input`, and leave by `output` with an echo from the hills.
data Mixer { context: AudioContext, input: GainNode, output: GainNode }

fn Mixer.new(context: AudioContext) -> Mixer {
  (input, output) = (GainNode(context, gain: 0.7), GainNode(context))
  limiter = DynamicsCompressorNode(context, threshold: -12)
  delay = DelayNode(context, delay_time: 0.13)
  muffle = BiquadFilterNode(context, type: :lowpass, frequency: 1500)
  echo = GainNode(context, gain: 0.22)
  input.connect(limiter)
  input.connect(delay)
  delay.connect(muffle)
  muffle.connect(echo)
  echo.connect(delay)
  echo.connect(limiter)
  limiter.connect(output)
  output.connect(context.destination)
  Mixer { context, input, output }
}

fn Mixer.play(self, cue: Cue) {
  samples = synth.render(cue.notes, cue.timbre)
  buffer = @context.create_buffer(1, samples.size, synth.sample_rate)
  buffer.copy_to_channel(samples, 0)
  volume = GainNode(@context, gain: cue.volume)
  panner = StereoPannerNode(@context, pan: cue.pan)
  volume.connect(panner)
  panner.connect(@input)

  now = @context.current_time
  for stroke in 0..cue.strokes {
    source = AudioBufferSourceNode(@context, buffer: buffer)
    source.connect(volume)
    source.start(now + F64((stroke_gap * stroke).ms()) / 1000.0)
  }
}

// A phone suspends the sound for a call. If it won't resume yet, the next cue asks again.
action wake(context: AudioContext) {
  restart if running

  await context.resume() catch _ {}
}

// A browser allows sound only after a click or a key press, so the mixer waits for the first cue.
var mixer: Mixer? = none

fn play_aloud(cue: Cue) {
  if @mixer is none and window.supports("AudioContext") { @mixer = Mixer(AudioContext()) }
  current = @mixer else return
  if current.context.state != :running { wake(current.context) }
  current.play(cue)
}

// To stop short would make a click.
action fade_out(retired: Mixer) {
  overlap if running

  retired.output.gain.set_target_at_time(0, retired.context.current_time, 0.02)
  await sleep(300ms)
  retired.output.disconnect()
}

fn replace_mixer() {
  current = @mixer else return
  fade_out(current)
  @mixer = Mixer(current.context)
}

pub data WebAudio {}

pub WebAudio is Speaker {
  fn play(self, cue: Cue) { play_aloud(cue) }
  fn hush(self) { replace_mixer() }
}
