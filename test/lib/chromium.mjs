// Opens the built site in Chromium, for the few things that a page test can't do to a browser.
import { spawn } from "node:child_process";
import { once } from "node:events";
import { mkdtempSync, readFileSync, rmSync } from "node:fs";
import { createServer } from "node:http";
import { tmpdir } from "node:os";
import { extname, join } from "node:path";

// With these, Chromium draws its canvases on a GPU, though the machine may have none.
export const softwareGpu = [
  "--enable-gpu", "--use-gl=angle", "--use-angle=swiftshader", "--enable-unsafe-swiftshader",
  "--ignore-gpu-blocklist", "--enable-gpu-rasterization",
];

export async function withChromium(flags, work) {
  const server = createServer(serve).listen(0, "127.0.0.1");
  await once(server, "listening");
  const profile = mkdtempSync(join(tmpdir(), "bar-stays-up-"));
  const sandbox = process.getuid?.() === 0 ? ["--no-sandbox"] : [];
  const child = spawn(
    process.env.CHROME_PATH ?? "chromium",
    ["--headless", "--remote-debugging-pipe", `--user-data-dir=${profile}`, ...sandbox, ...flags],
    { stdio: ["ignore", "ignore", "ignore", "pipe", "pipe"] },
  );
  const exited = once(child, "exit");
  const send = devTools(child);
  const site = `http://127.0.0.1:${server.address().port}`;
  try {
    await work({ send, open: (address, screen) => Tab.open(send, site + address, screen) });
  } finally {
    send("Browser.close");
    await exited;
    server.close();
    rmSync(profile, { recursive: true, force: true, maxRetries: 10 });
  }
}

function serve(request, response) {
  const { pathname } = new URL(request.url, "http://127.0.0.1");
  try {
    const body = readFileSync(join(process.env.SITE, pathname === "/" ? "index.html" : pathname));
    const type = extname(pathname) === ".js" ? "text/javascript" : "text/html";
    response.writeHead(200, { "content-type": type }).end(body);
  } catch {
    response.writeHead(404).end();
  }
}

// Returns a function that sends a DevTools command, and waits for its answer.
function devTools(child) {
  const waiting = new Map();
  let lastId = 0, unread = "";
  child.stdio[4].setEncoding("utf8").on("data", text => {
    const messages = (unread + text).split("\0");
    unread = messages.pop();
    for (const { id, result, error } of messages.map(message => JSON.parse(message))) {
      if (error) waiting.get(id)?.reject(new Error(error.message));
      else waiting.get(id)?.resolve(result);
      waiting.delete(id);
    }
  });

  return (method, params = {}, sessionId) => new Promise((resolve, reject) => {
    waiting.set(++lastId, { resolve, reject });
    child.stdio[3].write(JSON.stringify({ id: lastId, method, params, sessionId }) + "\0");
  });
}

class Tab {
  static async open(send, url, { scripts = [], ...screen } = {}) {
    const { targetId } = await send("Target.createTarget", { url: "about:blank", newWindow: true });
    const { sessionId } = await send("Target.attachToTarget", { targetId, flatten: true });
    const tab = new Tab();
    tab.send = (method, params) => send(method, params, sessionId);
    tab.close = () => send("Target.closeTarget", { targetId });
    await tab.send("Page.enable");
    await tab.resize(screen);
    for (const name of ["rig.js", ...scripts]) {
      const source = readFileSync(new URL(name, import.meta.url), "utf8");
      await tab.send("Page.addScriptToEvaluateOnNewDocument", { source });
    }

    await tab.send("Page.navigate", { url });
    await tab.run(() => rig.start());
    return tab;
  }

  resize({ width = 1280, height = 800, density = 1 }) {
    return this.send("Emulation.setDeviceMetricsOverride", {
      width, height, deviceScaleFactor: density, mobile: false,
    });
  }

  // Calls a function in the page, where it can use rig.js.
  async run(code, ...values) {
    const { result, exceptionDetails } = await this.send("Runtime.evaluate", {
      expression: `(${code})(...${JSON.stringify(values)})`, awaitPromise: true, returnByValue: true,
    });
    if (exceptionDetails) throw new Error(exceptionDetails.exception.description);
    return result.value;
  }

  // Moves the pointer to a spot that's in centimeters from the foot of the bar.
  async pointAtGreen(across, up) {
    const box = await this.run(() => document.querySelector("canvas").getBoundingClientRect().toJSON());
    const scale = box.width / 1400;
    const [x, y] = [box.x + (700 + across) * scale, box.y + (520 - up) * scale];
    await this.send("Input.dispatchMouseEvent", { type: "mouseMoved", x, y });
    return { x, y };
  }

  async tapGreen(across, up) {
    const { x, y } = await this.pointAtGreen(across, up);
    for (const type of ["mousePressed", "mouseReleased"]) {
      await this.send("Input.dispatchMouseEvent", { type, x, y, button: "left", clickCount: 1 });
    }
  }
}
