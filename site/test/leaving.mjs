#!/usr/bin/env node
// Leaves the page by Back, Forward or a link, on a slow network. Reloads belong in reload.mjs.
// To run it alone: stet build && SITE=site/tmp/site site/test/leaving.mjs
import assert from "node:assert/strict";
import { test } from "node:test";
import { setTimeout as sleep } from "node:timers/promises";
import {
  expectWork, focusE, goElsewhere, piece, pitchOfE, presentAddress, pressShiftLeft,
  pressWhileLoading, testAfterRunOfPresses, visitor,
} from "./hurry.mjs";
import { vallottiLink } from "./visitor.mjs";

const { network, send, inPage, load, reload, untilNewPage, plates } = visitor;

async function go(steps) {
  const { currentIndex, entries } = await send("Page.getNavigationHistory");
  await send("Page.navigateToHistoryEntry", { entryId: entries[currentIndex + steps].id });
}

testAfterRunOfPresses({
  async "Back from another page"(pitch) {
    await goElsewhere();
    await go(-1);
    await expectWork(pitch, "G");
  },

  async "going back past her place, and then Forward"(pitch) {
    await goElsewhere();
    await go(-2);
    await expectWork(0, "C");
    await go(1);
    await expectWork(pitch, "G");
  },

  async "Back, keys pressed before that place comes, and Forward"(pitch) {
    pressWhileLoading();
    await go(-1);
    await expectWork(0, "C");
    await go(1);
    await expectWork(pitch, "G");
  },

  async "Back, and Forward before that place comes"(pitch) {
    network.meanwhile = async () => {
      network.meanwhile = null;
      await sleep(600);
      await go(1);
    };

    await untilNewPage(() => go(-1));
    await expectWork(pitch, "G");
    await go(-1);
    await expectWork(0, "C");
  },

  async "a link to another piece, and Back"(pitch) {
    const link = (await presentAddress()).replace(piece("G"), piece("F"));
    await send("Page.navigate", { url: link });
    await expectWork(pitchOfE(link), "F");
    await go(-1);
    await expectWork(pitch, "G");
  },

  async "a link to the present address, and a reload"() {
    const link = await inPage(() => {
      const link = location.href;
      location.assign(link);
      return link;
    });

    await expectWork(pitchOfE(link), "G");
    await reload();
    await expectWork(pitchOfE(link), "G");
  },
});

test("a link to the present address is no reload, and opens as it's written", async () => {
  await load(vallottiLink);
  const vallotti = await plates();
  await focusE();
  Object.assign(network, { delay: 100, meanwhile: pressShiftLeft });
  await load(vallottiLink);
  assert.equal(await plates(), vallotti);
  network.meanwhile = null;
  await reload();
  assert.equal(await plates(), vallotti);
});
