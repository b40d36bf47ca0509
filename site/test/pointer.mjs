#!/usr/bin/env node
// Ends drags in ways that send the page no release. A page test's pointer can't lose one.
// To run it alone: stet build && SITE=site/tmp/site site/test/pointer.mjs
import assert from "node:assert/strict";
import { after, test } from "node:test";
import { openVisitor, vallottiLink } from "./visitor.mjs";

const { send, inPage, nextFrame, load, reload, close, text, plates, becomes, pointOn, mouse, click } =
  await openVisitor(process.env.SITE);
after(close);

const offTable = { x: 5, y: 5 };
const hover = point => mouse("mouseMoved", point, "none");
const canUndo = () => inPage(() => !document.querySelector("[aria-label=Undo]").disabled);

async function shown() {
  await nextFrame();
  return [await plates(), await text(".wolf-report strong"), await text(".seat.held")];
}

const endings = {
  async "she changes tabs"() {
    const { targetId } = await send("Target.createTarget", { url: "about:blank" });
    await becomes(() => inPage(() => document.hidden), true);
    await send("Target.closeTarget", { targetId });
    await send("Page.bringToFront");
  },

  "the page loses the focus": () => inPage(() => {
    const frame = document.body.appendChild(document.createElement("iframe"));
    frame.style.position = "fixed";
    frame.contentWindow.focus();
    frame.remove();
  }),

  "the bare pointer moves on the table": async () => hover(await pointOn("Pitch of G")),
  "the bare pointer moves off the table": () => hover(offTable),
};

for (const [guest, query, toward] of [
  ["Pitch of A", vallottiLink, "Lock the plate A–E"],
  ["The wolf", "", "Lock the plate C♯–G♯"],
]) {
  async function pull() {
    await load(query);
    const [before, from, to] = [await shown(), await pointOn(guest), await pointOn(toward)];
    await mouse("mousePressed", from);
    await mouse("mouseMoved", to);
    return { before, to };
  }

  for (const [ending, end] of Object.entries(endings)) {
    test(`${guest}: if ${ending}, it's as if she had let go`, async () => {
      await mouse("mouseReleased", (await pull()).to);
      const released = await shown();

      const { before } = await pull();
      assert.notDeepEqual(released, before);
      await end();

      // Not even a button that's down again brings the drag back.
      await mouse("mouseMoved", await pointOn("Pitch of D"));
      await hover(await pointOn("Pitch of C"));
      assert.deepEqual(await shown(), released);
      await mouse("mouseReleased", offTable);

      await click("Undo");
      assert.deepEqual([await shown(), await canUndo()], [before, false]);
      await click("Redo");
      await reload();
      assert.deepEqual(await shown(), released);
    });
  }
}

test("a bare mouse doesn't end a finger's drag", async () => {
  await load(vallottiLink);
  const touch = (type, ...touchPoints) => send("Input.dispatchTouchEvent", { type, touchPoints });
  const { x, y } = await pointOn("Pitch of A");
  await touch("touchStart", { x, y });
  await hover(await pointOn("Pitch of G"));
  const before = await shown();
  await touch("touchMove", { x, y: y + 40 });
  await nextFrame();
  assert.notEqual(await plates(), before[0]);
  await touch("touchEnd");
});
