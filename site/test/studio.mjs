// Plays the built page in Chromium, and records the sound that it makes.
import { spawn, spawnSync } from "node:child_process";
import { EventEmitter, once } from "node:events";
import { mkdtemp, readFile, rm } from "node:fs/promises";
import { createServer } from "node:http";
import { tmpdir } from "node:os";
import { extname, join } from "node:path";
import { sampleRate } from "./ear.mjs";

// This runs in the page. It puts a tape in place of the speakers, and the tape moves only when it's
// told to, so a slow machine records the same sound. As on a phone, the page has to wake it.
function installTape(sampleRate, seconds) {
  window.AudioContext = class extends OfflineAudioContext {
    state = "suspended";

    constructor() {
      super(1, seconds * sampleRate, sampleRate);
      window.tape = this;
    }

    async resume() { this.state = "running"; }

    async runFor(time) {
      if (this.state !== "running") throw new Error("the page never woke its sound");
      const paused = this.suspend(this.currentTime + time);
      if (this.recording) super.resume();
      else this.recording = this.startRendering();
      await paused;
      return Math.round(this.currentTime * sampleRate);
    }

    async cut(takes) {
      super.resume();
      const samples = (await this.recording).getChannelData(0);
      return takes.map(([from, to]) => Array.from(samples.subarray(from, to)));
    }
  };
}

async function serve(site) {
  const types = { ".html": "text/html", ".js": "text/javascript", ".css": "text/css" };
  const server = createServer(async (request, response) => {
    const { pathname } = new URL(request.url, "file:///");
    const file = join(site, pathname === "/" ? "index.html" : pathname);
    const body = await readFile(file).catch(() => null);
    response.writeHead(body ? 200 : 404, { "content-type": types[extname(file)] ?? "text/plain" });
    response.end(body);
  });

  await once(server.listen(0, "127.0.0.1").unref(), "listening");
  return `http://127.0.0.1:${server.address().port}/`;
}

// Chromium takes its commands on a pipe, and quits if that's closed, so it can't outlive the test.
async function startChromium() {
  const names = [process.env.CHROME_PATH, "chromium", "chromium-browser", "google-chrome"];
  const program = names.find(name => name && spawnSync(name, ["--version"]).status === 0);
  if (!program) throw new Error("Chromium isn't on the PATH");

  const profile = await mkdtemp(join(tmpdir(), "studio-"));
  const flags = [
    "--headless",
    "--remote-debugging-pipe",
    "--disable-background-networking",
    "--window-size=1400,1000",
    `--user-data-dir=${profile}`,
  ];

  // Chromium won't start its sandbox as root.
  if (process.getuid?.() === 0) flags.push("--no-sandbox");
  const child = spawn(program, flags, { stdio: ["ignore", "ignore", "ignore", "pipe", "pipe"] });

  const messages = new EventEmitter();
  let unfinished = "", lastId = 0;
  child.stdio[4].setEncoding("utf8").on("data", text => {
    const parts = text.split("\0");
    parts[0] = unfinished + parts[0];
    unfinished = parts.pop();
    for (const message of parts.map(part => JSON.parse(part))) {
      messages.emit(message.method ?? `reply ${message.id}`, message);
    }
  });

  async function send(method, params = {}, sessionId) {
    child.stdio[3].write(JSON.stringify({ id: ++lastId, method, params, sessionId }) + "\0");
    const [{ result, error }] = await once(messages, `reply ${lastId}`);
    if (error) throw new Error(`${method}: ${error.message}`);
    return result;
  }

  async function close() {
    await Promise.all([once(child, "exit"), send("Browser.close")]);
    await rm(profile, { recursive: true, force: true, maxRetries: 10 });
  }

  return { messages, send, close };
}

export async function openStudio(site) {
  const address = await serve(site);
  const chromium = await startChromium();
  const { targetId } = await chromium.send("Target.createTarget", { url: "about:blank" });
  const { sessionId } = await chromium.send("Target.attachToTarget", { targetId, flatten: true });
  const send = (method, params) => chromium.send(method, params, sessionId);
  await send("Page.enable");

  async function inPage(work, ...args) {
    const { result, exceptionDetails } = await send("Runtime.evaluate", {
      expression: `(${work})(...${JSON.stringify(args)})`,
      awaitPromise: true,
      returnByValue: true,
    });
    if (exceptionDetails) throw new Error(exceptionDetails.exception.description);
    return result.value;
  }

  const nextFrame = () => inPage(() => new Promise(requestAnimationFrame));

  // It aims low, since the sharps cover the tops of the other keys.
  async function mouse(type, label) {
    const point = await inPage(label => {
      const box = document.querySelector(`[aria-label="${label}"]`).getBoundingClientRect();
      return { x: box.x + box.width / 2, y: box.y + box.height * 0.8 };
    }, label);
    await send("Input.dispatchMouseEvent", { type, ...point, button: "left", clickCount: 1 });
  }

  // Opens the page afresh, and returns the samples that each of `play`'s calls of `listen` heard.
  async function record(play, tapeSeconds = 30) {
    const loaded = once(chromium.messages, "Page.loadEventFired");
    await send("Page.navigate", { url: address });
    await loaded;
    while (!await inPage(() => document.querySelector(".key") !== null)) await nextFrame();
    await inPage(installTape, sampleRate, tapeSeconds);

    const takes = [];
    await play({
      hold: label => mouse("mousePressed", label),
      release: label => mouse("mouseReleased", label),
      click: label => mouse("mousePressed", label).then(() => mouse("mouseReleased", label)),
      keyDown: code => send("Input.dispatchKeyEvent", { type: "keyDown", code, key: code }),
      keyUp: code => send("Input.dispatchKeyEvent", { type: "keyUp", code, key: code }),
      text: selector => inPage(selector => document.querySelector(selector).textContent, selector),

      // The usual delay waits out the echo of what came before, and the mellowing of a new note's
      // tone, which drags its pitch by a fraction of a cent.
      async listen({ delay = 2, seconds = 1 } = {}) {
        await nextFrame();
        const from = await inPage(time => tape.runFor(time), delay);
        takes.push([from, await inPage(time => tape.runFor(time), seconds)]);
      },
    });

    return inPage(takes => tape.cut(takes), takes);
  }

  return { record, close: chromium.close };
}
