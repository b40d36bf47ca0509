// One plucked string. Its overtones are exact multiples of its pitch, so two strings beat at just
// the rate that the page shows.
import browser
import math { pi }

// The quill meets the string this far along, which gives the nasal tone. That silences overtones
// near the seventh, on which no fifth or third depends.
const plucking_point = 0.137
const overtone_count = 64
const loudness = 0.2

pub type Voice { string: OscillatorNode, damper: GainNode }

pub fn plucked_wave(context: AudioContext) -> PeriodicWave {
  strengths = List.filled_by(overtone_count + 1, overtone => {
    if overtone == 0 { 0.0 } else { (F64(overtone) * pi * plucking_point).sin() / F64(overtone) }
  })

  PeriodicWave(context, real: strengths)
}

pub fn Voice.pluck(output: AudioNode, wave: PeriodicWave, hertz: F64) -> Voice {
  context = output.context
  now = context.current_time
  string = OscillatorNode(context, frequency: hertz, periodic_wave: wave)

  // The glitter dies first, but the overtones that beat last as long as the note.
  brightness =
    BiquadFilterNode(context, type: :lowpass, frequency: context.sample_rate / 3.0, q: -3.0)
  brightness.frequency.set_target_at_time(1400.0 + 5.0 * hertz, now, 0.35)

  // Long strings ring for longer.
  decay = GainNode(context, gain: 0.0)
  decay.gain.set_value_at_time(0.0, now)
  decay.gain.linear_ramp_to_value_at_time(loudness, now + 0.003)
  decay.gain.exponential_ramp_to_value_at_time(0.6 * loudness, now + 0.12)
  decay.gain.set_target_at_time(0.0, now + 0.12, 26.0 / hertz.sqrt())

  damper = GainNode(context)
  string.connect(brightness)
  brightness.connect(decay)
  decay.connect(damper)
  damper.connect(output)
  string.start(now)
  Voice { string, damper }
}

pub fn Voice.retune(self, hertz: F64) {
  @string.frequency.set_target_at_time(hertz, @string.context.current_time, 0.02)
}

pub fn Voice.damp(self) {
  now = @string.context.current_time
  @damper.gain.set_target_at_time(0.0, now, 0.04)
  @string.stop(now + 0.4)
}
