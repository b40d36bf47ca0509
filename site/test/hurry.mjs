// What reload.mjs and leaving.mjs share: a visitor on a slow network, who goes on before the
// address has her latest changes.
import { after, beforeEach, test } from "node:test";
import { openVisitor } from "./visitor.mjs";

export const visitor = await openVisitor(process.env.SITE);
const { address, network, send, inPage, load, close, text, becomes, press } = visitor;
after(close);
beforeEach(() => Object.assign(network, { delay: 0, meanwhile: null }));

export const equalLink = "?tuning=0.0.0.0.0.0.0.0.0.0.0.0";
export const piece = chord => `#piece=${chord}&transpose=0`;
export const pitchOfE = link => Number(new URL(link).searchParams.get("tuning").split(".")[4]);
export const presentAddress = () => inPage(() => location.href);
export const focusE = () => inPage(() => document.querySelector("[aria-label='Pitch of E']").focus());
export const pressShiftLeft = () => press("ArrowLeft", { shift: true });

// The page has to show this, and its address has to catch up.
export async function expectWork(pitch, chord) {
  const read = async () => ({
    pitch: await inPage(() => Number(document.querySelector("[aria-label='Pitch of E']").ariaValueNow)),
    chord: await text(".bar b"),
    linked: await presentAddress().then(link => [pitchOfE(link), new URL(link).hash]),
  });

  await becomes(read, { pitch, chord, linked: [pitch, piece(chord)] });
}

// This runs in the page, where a press needn't wait for a frame.
async function pressShiftLeftQuickly(presses) {
  for (let count = 0; count < presses; count++) {
    const key = { key: "ArrowLeft", shiftKey: true, bubbles: true };
    document.activeElement.dispatchEvent(new KeyboardEvent("keydown", key));
    await new Promise(resume => setTimeout(resume));
  }
}

// She presses the key three more times on the old page, before the new one comes.
export function pressWhileLoading() {
  network.meanwhile = async () => {
    network.meanwhile = null;
    for (let count = 0; count < 3; count++) await pressShiftLeft();
  };
}

export async function goElsewhere() {
  await send("Page.navigate", { url: `${address}wolf.svg` });
  await becomes(presentAddress, `${address}wolf.svg`);
}

// Adds a test for each way of going on, and passes it E's pitch. Each starts with the piece G, and
// E just lowered. One place back, the piece is C and E is at 0.
export function testAfterRunOfPresses(ways) {
  for (const [way, goOn] of Object.entries(ways)) {
    test(`straight after a run of presses, her work is right through ${way}`, async () => {
      await goElsewhere();
      await load(equalLink + piece("C"));
      await load(equalLink + piece("G"));
      network.delay = 600;
      await focusE();
      await inPage(pressShiftLeftQuickly, 60);
      await goOn(-60);
    });
  }
}
