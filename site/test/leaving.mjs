#!/usr/bin/env node
// Leaves the page in every way, on a slow network and before the address has her latest changes.
// To run it alone: stet build && SITE=site/tmp/site site/test/leaving.mjs
import { after, test } from "node:test";
import { setTimeout as sleep } from "node:timers/promises";
import { openVisitor } from "./visitor.mjs";

const { address, network, send, inPage, load, reload, close, text, becomes, untilNewPage, press } =
  await openVisitor(process.env.SITE);
after(close);

const pressShiftLeft = () => press("ArrowLeft", { shift: true });

const piece = chord => `#piece=${chord}&transpose=0`;
const pitchOfE = link => Number(new URL(link).searchParams.get("tuning").split(".")[4]);
const presentAddress = () => inPage(() => location.href);

// The page has to show this, and its address has to catch up.
async function expectWork(pitch, chord) {
  const read = async () => ({
    pitch: await inPage(() => Number(document.querySelector("[aria-label='Pitch of E']").ariaValueNow)),
    chord: await text(".bar b"),
    linked: await presentAddress().then(link => [pitchOfE(link), new URL(link).hash]),
  });

  await becomes(read, { pitch, chord, linked: [pitch, piece(chord)] });
}

// This runs in the page, where a press needn't wait for a frame.
async function lowerE(presses) {
  document.querySelector("[aria-label='Pitch of E']").focus();
  for (let count = 0; count < presses; count++) {
    const key = { key: "ArrowLeft", shiftKey: true, bubbles: true };
    document.activeElement.dispatchEvent(new KeyboardEvent("keydown", key));
    await new Promise(resume => setTimeout(resume));
  }
}

// She presses the key three more times on the old page, before the new one comes.
function pressWhileLoading() {
  network.meanwhile = async () => {
    network.meanwhile = null;
    for (let count = 0; count < 3; count++) await pressShiftLeft();
  };
}

async function go(steps) {
  const { currentIndex, entries } = await send("Page.getNavigationHistory");
  await send("Page.navigateToHistoryEntry", { entryId: entries[currentIndex + steps].id });
}

async function goElsewhere() {
  await send("Page.navigate", { url: `${address}wolf.svg` });
  await becomes(presentAddress, `${address}wolf.svg`);
}

// Each starts with the piece G and E at `pitch`. One place back, the piece is C and E is at 0.
const ways = {
  async "a reload"(pitch) {
    await reload();
    await expectWork(pitch, "G");
  },

  async "a reload that she plays on through"(pitch) {
    pressWhileLoading();
    await reload();
    await expectWork(pitch - 3, "G");
  },

  async "Back from another page"(pitch) {
    await goElsewhere();
    await go(-1);
    await expectWork(pitch, "G");
  },

  async "going back past her place, and then Forward"(pitch) {
    await goElsewhere();
    await go(-2);
    await expectWork(0, "C");
    await go(1);
    await expectWork(pitch, "G");
  },

  async "Back, keys pressed before that place comes, and Forward"(pitch) {
    pressWhileLoading();
    await go(-1);
    await expectWork(0, "C");
    await go(1);
    await expectWork(pitch, "G");
  },

  async "Back, and Forward before that place comes"(pitch) {
    network.meanwhile = async () => {
      network.meanwhile = null;
      await sleep(600);
      await go(1);
    };

    await untilNewPage(() => go(-1));
    await expectWork(pitch, "G");
    await go(-1);
    await expectWork(0, "C");
  },

  async "a link to another piece, and Back"(pitch) {
    const link = (await presentAddress()).replace(piece("G"), piece("F"));
    await send("Page.navigate", { url: link });
    await expectWork(pitchOfE(link), "F");
    await go(-1);
    await expectWork(pitch, "G");
  },

  async "a link to the present address, and a reload"() {
    const link = await inPage(() => {
      const link = location.href;
      location.assign(link);
      return link;
    });

    await expectWork(pitchOfE(link), "G");
    await reload();
    await expectWork(pitchOfE(link), "G");
  },
};

for (const [way, leave] of Object.entries(ways)) {
  test(`straight after a run of presses, her work is right through ${way}`, async () => {
    Object.assign(network, { delay: 0, meanwhile: null });
    const equal = "?tuning=0.0.0.0.0.0.0.0.0.0.0.0";
    await goElsewhere();
    await load(equal + piece("C"));
    await load(equal + piece("G"));
    network.delay = 600;
    await inPage(lowerE, 60);
    await leave(-60);
  });
}
