// Works the built page as a visitor would, and reads back what it shows.
import assert from "node:assert/strict";
import { setTimeout as sleep } from "node:timers/promises";
import { isDeepStrictEqual } from "node:util";
import { openChromium } from "./chromium.mjs";

export const vallottiLink = "?tuning=180.120.60.0.-60.-120.-60.0.60.120.180.240";

export async function openVisitor(site) {
  const browser = await openChromium(site);
  const { send, inPage } = browser;

  // With less motion, a note is in its new place at once.
  await send("Emulation.setEmulatedMedia", {
    features: [{ name: "prefers-reduced-motion", value: "reduce" }],
  });

  const text = selector => inPage(
    selector => Array.from(document.querySelectorAll(selector), it => it.textContent).join(" "),
    selector,
  );

  // Reading fails while one page is giving way to the next, so that's tried again too.
  async function becomes(read, expected, message) {
    const deadline = Date.now() + 20_000;
    for (;;) {
      const found = await read().catch(error => error);
      if (isDeepStrictEqual(found, expected)) return;
      if (Date.now() > deadline) assert.deepEqual(found, expected, message);
      await sleep(20);
    }
  }

  // The old page goes on showing while the new one is on its way, so it's marked to tell them apart.
  async function reload() {
    await inPage(() => { window.isOld = true; });
    await send("Page.reload");
    await becomes(() => inPage(() => !window.isOld && !!document.querySelector(".key")), true);
  }

  async function pressShiftLeft() {
    const key = { key: "ArrowLeft", code: "ArrowLeft", modifiers: 8 };
    const sent = ["keyDown", "keyUp"].map(type => send("Input.dispatchKeyEvent", { type, ...key }));
    await Promise.all(sent);
  }

  const middleOf = label => inPage(label => {
    const control = Array.from(document.querySelectorAll("button, [aria-label]"))
      .find(it => (it.ariaLabel ?? it.textContent.trim()) === label);
    const { x, y, width, height } = control.getBoundingClientRect();
    return { x: x + width / 2, y: y + height / 2 };
  }, label);

  const mouse = (type, point, button = "left") =>
    send("Input.dispatchMouseEvent", { type, ...point, button, clickCount: 1 });

  async function clickAt(point) {
    await mouse("mousePressed", point);
    await mouse("mouseReleased", point);
  }

  return {
    ...browser, text, becomes, reload, pressShiftLeft, middleOf, mouse, clickAt,
    plates: () => text(".plate text"),
    click: async label => clickAt(await middleOf(label)),
  };
}
