#!/usr/bin/env node
// Reloads while the page is slow to arrive. In the page tests, it arrives at once.
// To run it alone: stet build && SITE=site/tmp/site site/test/reload.mjs
import assert from "node:assert/strict";
import { after, beforeEach, test } from "node:test";
import { setTimeout as sleep } from "node:timers/promises";
import { openVisitor, vallottiLink } from "./visitor.mjs";

const {
  network, inPage, load, reload, close, text, plates, becomes, pointOn, click, clickAt,
  press,
} = await openVisitor(process.env.SITE);
after(close);
const pressShiftLeft = () => press("ArrowLeft", { shift: true });
beforeEach(() => Object.assign(network, { delay: 0, meanwhile: null }));

for (const [delay, pause] of [[400, 0], [400, 100], [400, 250], [1500, 100]]) {
  test(`four turns survive a reload that comes after ${pause} ms and takes ${delay}`, async () => {
    await load();
    await click("Vallotti");
    await sleep(1000);
    network.delay = delay;
    for (const wait of [150, 150, 150, pause]) {
      await click("Turn anticlockwise");
      await sleep(wait);
    }

    await reload();
    assert.equal(await text(".story"), "Vallotti, turned 4 seats anticlockwise.");
  });
}

test("a new lock survives a slow reload", async () => {
  await load(vallottiLink);
  network.delay = 400;
  await click("Lock the plate C–G");
  await sleep(100);
  await reload();
  const locked = () => document.querySelector(".plate[aria-pressed=true]")?.ariaLabel;
  assert.equal(await inPage(locked), "Lock the plate C–G");
});

test("300 presses of an arrow key survive a slow reload", async () => {
  await load("?tuning=0.0.0.0.0.0.0.0.0.0.0.0");
  network.delay = 400;
  await inPage(() => document.querySelector("[aria-label='Pitch of E']").focus());
  for (let presses = 0; presses < 300; presses++) await Promise.all([pressShiftLeft(), sleep(33)]);
  const expected = "−60 −60 −60 −360 +240" + " −60".repeat(7);
  await becomes(plates, expected);
  await reload();
  assert.equal(await plates(), expected);
});

test("what she does while a reload is on its way survives it, even a change undone", async () => {
  await load(vallottiLink);
  const [turn, undo] = [await pointOn("Turn clockwise"), await pointOn("Undo")];
  network.delay = 100;
  network.meanwhile = async () => {
    await clickAt(turn);
    await sleep(500);
    await clickAt(turn);
    await clickAt(undo);
  };

  await reload();
  assert.equal(await text(".story"), "Vallotti, turned 1 seat clockwise.");
});

test("a link to the present address is no reload, and opens as it's written", async () => {
  await load(vallottiLink);
  const vallotti = await plates();
  await inPage(() => document.querySelector("[aria-label='Pitch of E']").focus());
  Object.assign(network, { delay: 100, meanwhile: pressShiftLeft });
  await load(vallottiLink);
  assert.equal(await plates(), vallotti);
  network.meanwhile = null;
  await reload();
  assert.equal(await plates(), vallotti);
});
