// The harpsichord, which is built from Web Audio nodes and has no recordings.
import browser
import random
import ../rules/notes { KeyNumber }
import ./strings { Pitch, Strings }
import ./voice { Voice }

type Body { context: AudioContext, bridge: GainNode, wave: PeriodicWave, click: AudioBuffer }

// A browser allows sound only after a click or a key press, so this is built for the first note.
var body: Body? = none
var voices = Map<KeyNumber, Voice>()

pub data Harpsichord {}

pub Harpsichord is Strings {
  fn pluck(self, pitch: Pitch) { pluck_string(pitch) }
  fn sustain(self, pitches: [Pitch]) { sustain_only(pitches) }
}

fn pluck_string(pitch: Pitch) {
  if @body is none and window.supports("AudioContext") { @body = build(AudioContext()) }
  some(Body { context, bridge, wave, click }) = @body else return
  wake(context)
  if @voices.get(pitch.key) is some(ringing) { ringing.damp() }
  @voices[pitch.key] = Voice.pluck(bridge, wave, pitch.hertz)

  quill = AudioBufferSourceNode(context, buffer: click)
  quill.connect(bridge)
  quill.start()
}

fn sustain_only(pitches: [Pitch]) {
  // A touch allows sound only once the finger has lifted.
  wake(@body?.context else return)
  for key, ringing in @voices {
    match pitches.first_where(pitch => pitch.key == key) {
      some(pitch) => ringing.retune(pitch.hertz)
      none => ringing.damp()
    }
  }

  @voices.retain((key, _) => pitches.any(pitch => pitch.key == key))
}

// A phone suspends the sound at first, and again after a call. If it refuses to resume, the next
// note asks again.
action wake(context: AudioContext) {
  restart if running

  if context.state != :running {
    await context.resume() catch _ {}
  }
}

// The strings are heard directly, and through the echo of the case and the room.
fn build(context: AudioContext) -> Body {
  bridge = GainNode(context)
  room = ConvolverNode(context, buffer: fading_noise(context, 1.4, 1.0))
  echo = GainNode(context, gain: 0.35)
  limiter = DynamicsCompressorNode(context, threshold: -6.0, knee: 4.0, ratio: 16.0, attack: 0.002)
  bridge.connect(limiter)
  bridge.connect(room)
  room.connect(echo)
  echo.connect(limiter)
  limiter.connect(context.destination)
  Body {
    context,
    bridge,
    wave: voice.plucked_wave(context),
    click: fading_noise(context, 0.03, 0.07),
  }
}

fn fading_noise(context: AudioContext, seconds: F64, loudness: F64) -> AudioBuffer {
  length = (seconds * context.sample_rate).to_int_clamped(1, 1_000_000)
  buffer = context.create_buffer(2, length, context.sample_rate)
  var rng = random.new(1)
  for channel in 0..2 {
    samples = List.filled_by(length, at => {
      F32(loudness * (2.0 * rng.float() - 1.0) * (-7.0 * F64(at) / F64(length)).exp())
    })

    buffer.copy_to_channel(samples, channel)
  }

  buffer
}
