#!/usr/bin/env node
// Listens to the real harpsichord. The page tests can only see what's asked of it.
// To run it alone: stet build && SITE=site/tmp/site site/test/sound.mjs
import assert from "node:assert/strict";
import { after, test } from "node:test";
import { beatRate, cents, loudness, pitch, strength } from "./ear.mjs";
import { openStudio } from "./studio.mjs";

const { record, close } = await openStudio(process.env.SITE);
after(close);

const centsPerUnit = cents(1.5 ** 12 / 2 ** 7) / 720;
const names = ["C", "C♯", "D", "E♭", "E", "F", "F♯", "G", "G♯", "A", "B♭", "B"];

// The page opens in meantone, whose fifths run from E♭ up to G♯. Four of them make exactly 5:1.
function meantone(key) {
  const fifthsAboveA = "E♭ B♭ F C G D A E B F♯ C♯ G♯".split(" ").indexOf(names[key % 12]) - 6;
  return 440 * 5 ** (fifthsAboveA / 4) * 2 ** ((key - 69 - 7 * fifthsAboveA) / 12);
}

function equal(key, unitsSharp = 0) {
  return 440 * 2 ** ((100 * (key - 69) + unitsSharp * centsPerUnit) / 1200);
}

function assertInTune(heard, wanted) {
  assert(Math.abs(cents(heard / wanted)) < centsPerUnit / 2, `heard ${heard} Hz, not ${wanted}`);
}

function assertSounds(take, hertz) { assertInTune(pitch(take, hertz), hertz); }

function assertSilent(take) { assert(loudness(take) < 1e-5, `its loudness is ${loudness(take)}`); }

test("every key sounds at its pitch, and every octave is pure", async () => {
  const keys = Array.from({ length: 49 }, (_, at) => 36 + at);
  const takes = await record(async page => {
    for (const key of keys) {
      const label = names[key % 12] + (Math.floor(key / 12) - 1);
      await page.hold(label);
      await page.listen();
      await page.release(label);
    }
  }, 3 * keys.length + 1);

  const heard = keys.map((key, at) => pitch(takes[at], meantone(key)));
  for (const [at, key] of keys.entries()) {
    assertInTune(heard[at], meantone(key));
    if (at >= 12) assertInTune(heard[at], 2 * heard[at - 12]);
  }
});

// Each change comes while C♯4 and E4 ring in equal temperament, and leaves them at these pitches.
for (const [name, change, cSharp, e] of [
  ["a retuning", page => page.click("Pythagorean"), 220 * 81 / 64, 220 * 3 / 2],
  ["Undo", page => page.click("Undo"), meantone(61), meantone(64)],
  ["an arrow key", page => page.keyDown("ArrowRight"), equal(61, 15), equal(64)],
]) {
  test(`ringing strings follow ${name}, with no new pluck`, async () => {
    const [first, second] = await record(async page => {
      await page.click("Equal temperament");
      await page.keyDown("Digit2");
      await page.keyDown("KeyE");
      await page.click("Pitch of C♯");
      await page.listen();
      await change(page);
      await page.listen();
    });

    for (const hertz of [equal(61), equal(64)]) assertSounds(first, hertz);
    for (const hertz of [cSharp, e]) assertSounds(second, hertz);
    assert(loudness(second) < loudness(first) / 2);
  });
}

test("a string is in tune from its pluck, and is damped within a fifth of a second", async () => {
  const [plucked, released] = await record(async page => {
    await page.keyDown("KeyY");
    await page.listen({ delay: 0.01, seconds: 0.1 });
    await page.keyUp("KeyY");
    await page.listen({ delay: 0.2, seconds: 0.1 });
  });

  // So short a take can only be measured to a cent or so, and the room's echo is still there.
  assert(Math.abs(cents(pitch(plucked, 440) / 440)) < 2);
  assert(loudness(released) < loudness(plucked) / 10);
});

test("letting a key go damps its string, and no other", async () => {
  const [both, one, neither] = await record(async page => {
    await page.keyDown("KeyN");
    await page.keyDown("Digit2");
    await page.listen();
    await page.keyUp("KeyN");
    await page.listen();
    await page.keyUp("Digit2");
    await page.listen();
  });

  assertSounds(both, 220);
  assertSounds(one, 275);
  assert(strength(one, 220) < strength(one, 275) / 1000);
  assertSilent(neither);
});

test("nothing rings on after a key is struck twice, or a piece is stopped", async () => {
  const [struck, lifted, playing, stopped] = await record(async page => {
    await page.keyDown("KeyN");
    await page.click("A3");
    await page.listen();
    await page.keyUp("KeyN");
    await page.listen();
    await page.click("Play");
    await page.listen();
    await page.keyDown("Escape");
    await page.listen();
  });

  assertSounds(struck, 220);
  assertSilent(lifted);
  assert(loudness(playing) > 0.001);
  assertSilent(stopped);
});

// Each row ends with where the two strings' overtones meet.
for (const [name, temperament, codes, overtone] of [
  ["a pure third", "Quarter-comma meantone", ["KeyZ", "KeyC"], 658],
  ["a narrow fifth", "Quarter-comma meantone", ["KeyN", "KeyE"], 659],
  ["an equal major third", "Equal temperament", ["KeyZ", "KeyC"], 657],
  ["an equal minor third", "Equal temperament", ["KeyZ", "KeyD"], 781],
  ["the wolf", "Quarter-comma meantone", ["KeyH", "Digit3"], 623],
]) {
  test(`${name} beats at the rate that the page shows`, async () => {
    let shown;
    const [take] = await record(async page => {
      await page.click(temperament);
      for (const code of codes) await page.keyDown(code);
      await page.listen({ seconds: 3 });
      shown = parseFloat(await page.text(".beats .rate"));
    });

    const heard = beatRate(take, overtone);
    assert(loudness(take) > 0.001);
    assert(Math.abs(heard - shown) < 0.1, `heard ${heard} beats a second, not ${shown}`);
  });
}
