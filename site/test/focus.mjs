#!/usr/bin/env node
// Looks for the wolf's focus ring in pictures of the page. The page tests can't see what covers what.
// To run it alone: stet build && SITE=site/tmp/site site/test/focus.mjs
import assert from "node:assert/strict";
import { after, test } from "node:test";
import { openVisitor } from "./visitor.mjs";

const { send, inPage, nextFrame, load, close, press } = await openVisitor(process.env.SITE);
after(close);

async function tabToWolf({ width, height, query }) {
  await send("Emulation.setDeviceMetricsOverride", {
    width, height, deviceScaleFactor: 2, mobile: width < 500,
  });

  await load(query);
  await press("Tab");
  assert.equal(await inPage(() => document.activeElement.ariaLabel), "The wolf");
}

// This runs in the page. It finds how many of 360 degrees are white on the whitest circle round the
// wolf, out of those that clear its head. The picture is of the part of the page in `clip`.
async function whiteDegrees(png, clip) {
  const bytes = Uint8Array.from(atob(png), letter => letter.charCodeAt(0));
  const picture = await createImageBitmap(new Blob([bytes]));
  const canvas = new OffscreenCanvas(picture.width, picture.height).getContext("2d");
  canvas.drawImage(picture, 0, 0);
  const { data, width, height } = canvas.getImageData(0, 0, picture.width, picture.height);

  const wolf = document.activeElement;
  const center = new DOMPoint().matrixTransform(wolf.getScreenCTM());
  let reach = 0;
  for (const part of wolf.querySelectorAll(".head path")) {
    for (let along = 0; along < part.getTotalLength(); along += 2) {
      const { x, y } = part.getPointAtLength(along).matrixTransform(part.getScreenCTM());
      reach = Math.max(reach, Math.hypot(x - center.x, y - center.y));
    }
  }

  const [left, top] = [clip.x - scrollX, clip.y - scrollY];
  function isWhite(radius, degree) {
    const angle = degree * Math.PI / 180;
    const x = Math.floor((center.x - left + radius * Math.cos(angle)) * devicePixelRatio);
    const y = Math.floor((center.y - top + radius * Math.sin(angle)) * devicePixelRatio);
    const at = 4 * (y * width + x);
    return x >= 0 && x < width && y >= 0 && y < height && Math.min(...data.slice(at, at + 3)) > 230;
  }

  const degrees = Array.from({ length: 360 }, (_, degree) => degree);
  const radii = Array.from({ length: 80 }, (_, step) => reach + step / 4);
  return Math.max(...radii.map(radius => degrees.filter(it => isWhite(radius, it)).length));
}

// This runs in the page too. It gives as much of a square round the wolf as is in the window.
function aroundWolf() {
  const center = new DOMPoint().matrixTransform(document.activeElement.getScreenCTM());
  const { clientWidth, clientHeight } = document.documentElement;
  const [left, top] = [center.x, center.y].map(at => Math.max(Math.round(at) - 60, 0));
  const [width, height] = [Math.min(120, clientWidth - left), Math.min(120, clientHeight - top)];
  return { x: left + scrollX, y: top + scrollY, width, height, scale: 1 };
}

async function assertRingShows() {
  await nextFrame();
  const seat = await inPage(() => {
    for (const transition of document.getAnimations()) transition.finish();
    return document.activeElement.ariaValueText;
  });

  const clip = await inPage(aroundWolf);
  const { data } = await send("Page.captureScreenshot", { clip });
  const white = await inPage(whiteDegrees, data, clip);
  assert.equal(white, 360, `at ${seat}, only ${white} degrees of the ring show`);
}

// A link to a tuning in which the eleven fifths after the wolf's each differ by `step` from equal.
function link({ seat, firstOffset, step, isLocked = false }) {
  const offsets = Array.from({ length: 12 }, (_, note) => firstOffset + step * ((note + 11 - seat) % 12));
  return `?tuning=${offsets.join(".")}${isLocked ? `.${seat}` : ""}`;
}

for (const [width, height] of [[1280, 800], [390, 844]]) {
  for (const [name, query] of [
    ["meantone's wolf", ""],
    ["the Pythagorean wolf", link({ seat: 8, firstOffset: -360, step: 60 })],
    ["a wolf that's squeezed between its notes", link({ seat: 8, firstOffset: -506, step: 92 })],
  ]) {
    test(`at ${width}×${height}, an unbroken ring shows round ${name} in every seat`, async () => {
      await tabToWolf({ width, height, query });
      await assertRingShows();
      for (let presses = 0; presses < 12; presses++) {
        await press("ArrowRight");
        await assertRingShows();
      }
    });
  }
}

for (const [width, height] of [[1280, 800], [1280, 650], [390, 844]]) {
  test(`at ${width}×${height}, it shows at each edge of the picture, beside a padlock`, async () => {
    for (const seat of [2, 5, 8, 11]) {
      const query = link({ seat, firstOffset: 1230, step: -60, isLocked: true });
      await tabToWolf({ width, height, query });
      await assertRingShows();
    }
  });
}
