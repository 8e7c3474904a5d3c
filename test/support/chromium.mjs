// Serves the built site, and drives Chromium through its DevTools pipe.
import { spawn, spawnSync } from "node:child_process";
import { once } from "node:events";
import { mkdtemp, readFile, rm } from "node:fs/promises";
import { createServer } from "node:http";
import { tmpdir } from "node:os";
import { extname, join } from "node:path";

const contentTypes = { ".html": "text/html", ".js": "text/javascript", ".svg": "image/svg+xml" };

function fileAt(path) {
  if (path === "/meter.js") return join(import.meta.dirname, path);
  return join(process.env.SITE, path === "/" ? "index.html" : path);
}

// While `network.fault` is set, it answers every request, but for the test's own meter.
async function serveSite(network) {
  const server = createServer(async (request, response) => {
    const path = new URL(request.url, "http://127.0.0.1").pathname;
    if (network.fault && path !== "/meter.js") return network.fault(response, path);
    const file = fileAt(path);
    const body = await readFile(file).catch(() => null);
    response.setHeader("content-type", contentTypes[extname(file)] ?? "text/plain");
    response.writeHead(body ? 200 : 404).end(body);
  });
  await once(server.listen(0, "127.0.0.1"), "listening");
  return server;
}

function findChromium() {
  const { CHROME, CHROME_PATH } = process.env;
  const names = [CHROME, CHROME_PATH, "chromium", "chromium-browser", "google-chrome"];
  const found = names.find((name) => name && spawnSync(name, ["--version"]).status === 0);
  if (!found) throw new Error("This test needs Chromium, on PATH or in CHROME_PATH.");
  return found;
}

// Returns a function that sends a command and waits for its result. A zero byte ends each message.
function connect(chromium) {
  const waiting = new Map();
  let unread = "";
  let lastId = 0;
  chromium.stdio[4].setEncoding("utf8").on("data", (text) => {
    const messages = (unread + text).split("\0");
    unread = messages.pop();
    for (const { id, result, error } of messages.map((message) => JSON.parse(message))) {
      if (error) waiting.get(id)?.reject(new Error(error.message));
      else waiting.get(id)?.resolve(result);
      waiting.delete(id);
    }
  });

  return (method, params, sessionId) =>
    new Promise((resolve, reject) => {
      waiting.set(++lastId, { resolve, reject });
      chromium.stdio[3].write(JSON.stringify({ id: lastId, method, params, sessionId }) + "\0");
    });
}

// Opens the page in a new browser, which lasts until the test ends. `preload` runs before the page.
export async function openTab(test, preload) {
  const program = findChromium();
  const network = { fault: null };
  const server = await serveSite(network);
  const profile = await mkdtemp(join(tmpdir(), "wheels-"));
  const flags = [
    "--headless",
    "--remote-debugging-pipe",
    `--user-data-dir=${profile}`,
    "--disable-background-networking",
    // Sound needs a click, as it does for a visitor. It's then played in real time, to no device.
    "--autoplay-policy=document-user-activation-required",
    "--disable-audio-output",
    // Animating the scene without a GPU would take most of the machine.
    "--force-prefers-reduced-motion",
    ...(process.env.STET_NO_BROWSER_SANDBOX === "1" ? ["--no-sandbox"] : []),
  ];
  const chromium = spawn(program, flags, { stdio: ["ignore", "ignore", "ignore", "pipe", "pipe"] });
  const exit = once(chromium, "exit");
  test.after(async () => {
    chromium.kill();
    await exit;
    server.close();
    await rm(profile, { recursive: true, maxRetries: 10 });
  });

  const send = connect(chromium);
  const { targetId } = await send("Target.createTarget", { url: "about:blank" });
  const { sessionId } = await send("Target.attachToTarget", { targetId, flatten: true });
  await send("Page.enable", {}, sessionId);
  await send("Page.addScriptToEvaluateOnNewDocument", { source: `(${preload})()` }, sessionId);
  await send("Page.navigate", { url: `http://127.0.0.1:${server.address().port}/` }, sessionId);

  return {
    // Calls a function in the page, as if in answer to a click.
    async run(code, ...args) {
      const expression = `(${code})(...${JSON.stringify(args)})`;
      const options = { expression, awaitPromise: true, returnByValue: true, userGesture: true };
      const { result, exceptionDetails } = await send("Runtime.evaluate", options, sessionId);
      if (exceptionDetails) throw new Error(result.description);
      return result.value;
    },

    // Sends one of DevTools' commands to this tab.
    command: (method, params) => send(method, params, sessionId),

    setNetworkFault: (fault) => (network.fault = fault),

    hide: () => send("Target.createTarget", { url: "about:blank" }),

    show: () => send("Target.activateTarget", { targetId }),
  };
}
