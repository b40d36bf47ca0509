// Opens the built page in Chromium.
import { spawn, spawnSync } from "node:child_process";
import { EventEmitter, once } from "node:events";
import { mkdtemp, readFile, rm } from "node:fs/promises";
import { createServer } from "node:http";
import { tmpdir } from "node:os";
import { extname, join } from "node:path";
import { setTimeout as sleep } from "node:timers/promises";

async function serve(site, network) {
  const types = { ".html": "text/html", ".js": "text/javascript", ".css": "text/css" };
  const server = createServer(async (request, response) => {
    const { pathname } = new URL(request.url, "file:///");
    if (pathname === "/") {
      await network.meanwhile?.();
      await sleep(network.delay);
    }

    const file = join(site, pathname === "/" ? "index.html" : pathname);
    const body = await readFile(file).catch(() => null);
    response.writeHead(body ? 200 : 404, { "content-type": types[extname(file)] ?? "text/plain" });
    response.end(body);
  });

  await once(server.listen(0, "127.0.0.1").unref(), "listening");
  return `http://127.0.0.1:${server.address().port}/`;
}

// Chromium takes its commands on a pipe, and quits if that's closed, so it can't outlive the test.
async function startChromium() {
  const names = [process.env.CHROME_PATH, "chromium", "chromium-browser", "google-chrome"];
  const program = names.find(name => name && spawnSync(name, ["--version"]).status === 0);
  if (!program) throw new Error("Chromium isn't on the PATH");

  const profile = await mkdtemp(join(tmpdir(), "studio-"));
  const flags = [
    "--headless",
    "--remote-debugging-pipe",
    "--disable-background-networking",
    "--window-size=1400,1000",
    `--user-data-dir=${profile}`,
  ];

  // Chromium won't start its sandbox as root.
  if (process.getuid?.() === 0) flags.push("--no-sandbox");
  const child = spawn(program, flags, { stdio: ["ignore", "ignore", "ignore", "pipe", "pipe"] });

  const messages = new EventEmitter();
  let unfinished = "", lastId = 0;
  child.stdio[4].setEncoding("utf8").on("data", text => {
    const parts = text.split("\0");
    parts[0] = unfinished + parts[0];
    unfinished = parts.pop();
    for (const message of parts.map(part => JSON.parse(part))) {
      messages.emit(message.method ?? `reply ${message.id}`, message);
    }
  });

  async function send(method, params = {}, sessionId) {
    child.stdio[3].write(JSON.stringify({ id: ++lastId, method, params, sessionId }) + "\0");
    const [{ result, error }] = await once(messages, `reply ${lastId}`);
    if (error) throw new Error(`${method}: ${error.message}`);
    return result;
  }

  async function close() {
    await Promise.all([once(child, "exit"), send("Browser.close")]);
    await rm(profile, { recursive: true, force: true, maxRetries: 10 });
  }

  return { messages, send, close };
}

export async function openChromium(site) {
  // A test can set how many milliseconds the page's HTML takes to arrive, and what she does first.
  const network = { delay: 0, meanwhile: null };
  const address = await serve(site, network);
  const chromium = await startChromium();
  const { targetId } = await chromium.send("Target.createTarget", { url: "about:blank" });
  const { sessionId } = await chromium.send("Target.attachToTarget", { targetId, flatten: true });
  const send = (method, params) => chromium.send(method, params, sessionId);
  await send("Page.enable");

  async function inPage(work, ...args) {
    const { result, exceptionDetails } = await send("Runtime.evaluate", {
      expression: `(${work})(...${JSON.stringify(args)})`,
      awaitPromise: true,
      returnByValue: true,
    });
    if (exceptionDetails) throw new Error(exceptionDetails.exception.description);
    return result.value;
  }

  const nextFrame = () => inPage(() => new Promise(requestAnimationFrame));

  async function load(query = "") {
    const loaded = once(chromium.messages, "Page.loadEventFired");
    await send("Page.navigate", { url: address + query });
    await loaded;
    while (!await inPage(() => document.querySelector(".key") !== null)) await nextFrame();
  }

  return { address, network, send, inPage, nextFrame, load, close: chromium.close };
}
