#!/usr/bin/env node
// Reloads while the page is slow to arrive. In the page tests, it arrives at once. Back, Forward
// and links, even to the present address, belong in leaving.mjs.
// To run it alone: stet build && SITE=site/tmp/site site/test/reload.mjs
import assert from "node:assert/strict";
import { test } from "node:test";
import { setTimeout as sleep } from "node:timers/promises";
import {
  equalLink, expectWork, focusE, pressShiftLeft, pressWhileLoading, testAfterRunOfPresses, visitor,
} from "./hurry.mjs";
import { vallottiLink } from "./visitor.mjs";

const { network, inPage, load, reload, text, plates, becomes, pointOn, click, clickAt } = visitor;

for (const [delay, pause] of [[400, 0], [400, 100], [400, 250], [1500, 100]]) {
  test(`four turns survive a reload that comes after ${pause} ms and takes ${delay}`, async () => {
    await load();
    await click("Vallotti");
    await sleep(1000);
    network.delay = delay;
    for (const wait of [150, 150, 150, pause]) {
      await click("Turn anticlockwise");
      await sleep(wait);
    }

    await reload();
    assert.equal(await text(".story"), "Vallotti, turned 4 seats anticlockwise.");
  });
}

test("a new lock survives a slow reload", async () => {
  await load(vallottiLink);
  network.delay = 400;
  await click("Lock the plate C–G");
  await sleep(100);
  await reload();
  const locked = () => document.querySelector(".plate[aria-pressed=true]")?.ariaLabel;
  assert.equal(await inPage(locked), "Lock the plate C–G");
});

test("300 presses of an arrow key survive a slow reload", async () => {
  await load(equalLink);
  network.delay = 400;
  await focusE();
  for (let presses = 0; presses < 300; presses++) await Promise.all([pressShiftLeft(), sleep(33)]);
  const expected = "−60 −60 −60 −360 +240" + " −60".repeat(7);
  await becomes(plates, expected);
  await reload();
  assert.equal(await plates(), expected);
});

test("what she does while a reload is on its way survives it, even a change undone", async () => {
  await load(vallottiLink);
  const [turn, undo] = [await pointOn("Turn clockwise"), await pointOn("Undo")];
  network.delay = 100;
  network.meanwhile = async () => {
    await clickAt(turn);
    await sleep(500);
    await clickAt(turn);
    await clickAt(undo);
  };

  await reload();
  assert.equal(await text(".story"), "Vallotti, turned 1 seat clockwise.");
});

testAfterRunOfPresses({
  async "a reload"(pitch) {
    await reload();
    await expectWork(pitch, "G");
  },

  async "a reload that she plays on through"(pitch) {
    pressWhileLoading();
    await reload();
    await expectWork(pitch - 3, "G");
  },
});
