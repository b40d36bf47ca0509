// Measures loudness, pitch and beats in a list of samples.

export const sampleRate = 44100;

export function cents(ratio) { return 1200 * Math.log2(ratio); }

export function loudness(samples) {
  return Math.sqrt(samples.reduce((sum, sample) => sum + sample * sample, 0) / samples.length);
}

// The amplitude of one frequency, through a Hann window.
export function strength(samples, hertz) {
  let real = 0, imaginary = 0;
  for (let at = 0; at < samples.length; at++) {
    const weighted = samples[at] * Math.sin(Math.PI * at / samples.length) ** 2;
    const angle = 2 * Math.PI * hertz * at / sampleRate;
    real += weighted * Math.cos(angle);
    imaginary += weighted * Math.sin(angle);
  }

  return 4 * Math.hypot(real, imaginary) / samples.length;
}

// The exact pitch of a string that should be sounding within a hertz of `near`.
export function pitch(samples, near) {
  let low = near - 1, high = near + 1;
  while (high - low > 1e-4) {
    const middle = (low + high) / 2;
    if (strength(samples, middle + 1e-3) > strength(samples, middle - 1e-3)) low = middle;
    else high = middle;
  }

  const found = strength(samples, low);
  if (found <= loudness(samples) / 10) throw new Error(`nothing sounds near ${near} Hz`);
  if ([2, 3].some(overtone => strength(samples, low / overtone) > found / 10)) {
    throw new Error(`${near} Hz is only an overtone of a lower string`);
  }

  return low;
}

// How many times a second the sound around one frequency dips, as a tuner would count it.
export function beatRate(samples, hertz) {
  const step = sampleRate / 900, span = sampleRate / 25;
  const levels = [];
  for (let at = 0; at + span <= samples.length; at += step) {
    levels.push(strength(samples.slice(at, at + span), hertz));
  }

  // A dip counts once the level has climbed a quarter above it, which mere fading never does.
  const dips = [];
  let turn = 0, isFalling = false;
  for (const [at, level] of levels.entries()) {
    if (isFalling ? level < levels[turn] : level > levels[turn]) turn = at;
    if (Math.max(level / levels[turn], levels[turn] / level) < 1.25) continue;
    if (isFalling) dips.push(turn * step / sampleRate);
    [turn, isFalling] = [at, !isFalling];
  }

  return dips.length === 0 ? 0 : (dips.length - 1) / (dips.at(-1) - dips[0]);
}
