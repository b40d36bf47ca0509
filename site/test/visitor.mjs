// Works the built page as a visitor would, and reads back what it shows. Every script finds its
// controls, clicks and sends keys through this.
import assert from "node:assert/strict";
import { setTimeout as sleep } from "node:timers/promises";
import { isDeepStrictEqual } from "node:util";
import { openChromium } from "./chromium.mjs";

export const vallottiLink = "?tuning=180.120.60.0.-60.-120.-60.0.60.120.180.240";

// With less motion, a note or the wolf is in its new place at once.
export async function openVisitor(site, { wantsLessMotion = true } = {}) {
  const browser = await openChromium(site);
  const { send, inPage } = browser;
  if (wantsLessMotion) {
    await send("Emulation.setEmulatedMedia", {
      features: [{ name: "prefers-reduced-motion", value: "reduce" }],
    });
  }

  const text = selector => inPage(
    selector => Array.from(document.querySelectorAll(selector), it => it.textContent).join(" "),
    selector,
  );

  // Reading fails while one page is giving way to the next, so that's tried again too.
  async function becomes(read, expected, message) {
    const deadline = Date.now() + 20_000;
    for (;;) {
      const found = await read().catch(error => error);
      if (isDeepStrictEqual(found, expected)) return;
      if (Date.now() > deadline) assert.deepEqual(found, expected, message);
      await sleep(20);
    }
  }

  // The old page goes on showing while the new one is on its way, so it's marked to tell them apart.
  async function untilNewPage(leave) {
    await inPage(() => { window.isOld = true; });
    await leave();
    await becomes(() => inPage(() => !window.isOld && !!document.querySelector(".key")), true);
  }

  const sendKey = (type, code, { shift = false } = {}) =>
    send("Input.dispatchKeyEvent", { type, code, key: code, modifiers: shift ? 8 : 0 });

  // The release doesn't wait for the page to take the press, so a run of these keeps its pace.
  const press = (code, modifiers) =>
    Promise.all(["keyDown", "keyUp"].map(type => sendKey(type, code, modifiers)));

  // A point that's halfway across a control, and this much of the way down it.
  const pointOn = (label, down = 0.5) => inPage((label, down) => {
    const control = Array.from(document.querySelectorAll("button, [aria-label]"))
      .find(it => (it.ariaLabel ?? it.textContent.trim()) === label);
    const { x, y, width, height } = control.getBoundingClientRect();
    return { x: x + width / 2, y: y + height * down };
  }, label, down);

  const mouse = (type, point, button = "left") =>
    send("Input.dispatchMouseEvent", { type, ...point, button, clickCount: 1 });

  async function clickAt(point) {
    await mouse("mousePressed", point);
    await mouse("mouseReleased", point);
  }

  return {
    ...browser, text, becomes, untilNewPage, press, pointOn, mouse, clickAt,
    plates: () => text(".plate text"),
    reload: () => untilNewPage(() => send("Page.reload")),
    keyDown: code => sendKey("keyDown", code),
    keyUp: code => sendKey("keyUp", code),
    click: async label => clickAt(await pointOn(label)),
  };
}
