// Drives Chromium by its debugging pipe, since a scene's tab can't force colors or read pixels.
import { spawn, spawnSync } from "node:child_process";
import { mkdirSync, writeFileSync } from "node:fs";
import { resolve } from "node:path";
import { inflateSync } from "node:zlib";
import { site, until } from "./server.mjs";

function findChromium() {
  const names = ["chromium", "chromium-browser", "google-chrome", "chrome-headless-shell"];
  const name = names.find(it => spawnSync(it, ["--version"]).status === 0);
  if (name) return name;
  writeFileSync(process.env.SKIP_FILE, "Chromium isn't on the PATH");
  process.exit(0);
}

// Returns a function that sends the browser a command, and gives its result.
function connect() {
  const flags = ["--headless", "--remote-debugging-pipe", `--user-data-dir=${resolve("profile")}`];
  if (process.env.STET_NO_BROWSER_SANDBOX) flags.push("--no-sandbox");
  const browser = spawn(findChromium(), flags, { stdio: ["ignore", "ignore", "ignore", "pipe", "pipe"] });
  process.on("exit", () => browser.kill());
  browser.on("exit", code => { throw new Error(`Chromium stopped, with code ${code}`); });

  const waiting = [];
  let unread = "";
  browser.stdio[4].setEncoding("utf8").on("data", text => {
    const messages = (unread + text).split("\0");
    unread = messages.pop();
    for (const reply of messages.map(it => JSON.parse(it))) waiting[reply.id]?.(reply);
  });

  return (method, params, sessionId) => new Promise((succeed, fail) => {
    waiting.push(reply => (reply.error ? fail(new Error(reply.error.message)) : succeed(reply.result)));
    browser.stdio[3].write(`${JSON.stringify({ id: waiting.length - 1, method, params, sessionId })}\0`);
  });
}

export async function openTab() {
  const send = connect();
  const { targetId } = await send("Target.createTarget", { url: "about:blank" });
  const { sessionId } = await send("Target.attachToTarget", { targetId, flatten: true });
  const command = (method, params) => send(method, params, sessionId);
  await command("Emulation.setDeviceMetricsOverride", { width: 1100, height: 1600, deviceScaleFactor: 1, mobile: false });

  // The server draws a screen first. The page's script has taken over once it asks for changes.
  await command("Page.enable");
  await command("Page.addScriptToEvaluateOnNewDocument", { source: `{
    const plainFetch = fetch;
    window.fetch = (to, options) => {
      if (String(to.url ?? to).includes("/_calls/live")) window.hasStarted = true;
      return plainFetch(to, options);
    };
  }` });

  // Runs a function in the page.
  async function run(code, ...values) {
    const expression = `(${code})(...${JSON.stringify(values)})`;
    const reply = await command("Runtime.evaluate", { expression, returnByValue: true, awaitPromise: true });
    if (reply.exceptionDetails) throw new Error(reply.exceptionDetails.exception.description);
    return reply.result.value;
  }

  async function capture(clip) {
    await run(() => Promise.allSettled(document.getAnimations().map(it => it.finished)));
    return Buffer.from((await command("Page.captureScreenshot", { clip })).data, "base64");
  }

  // Gives the text and the place of each element that matches.
  const find = selector => run(it => [...document.querySelectorAll(it)].map(element => {
    const { x, y, width, height } = element.getBoundingClientRect();
    return { text: element.textContent.trim(), x, y, width, height };
  }), selector);

  return {
    run,
    find,

    setTheme: (scheme, isForced) => command("Emulation.setEmulatedMedia", { features: [
      { name: "prefers-color-scheme", value: scheme },
      { name: "forced-colors", value: isForced ? "active" : "none" },
    ] }),

    async visit(person, path) {
      await command("Network.clearBrowserCookies");
      for (const [name, value] of person.cookies.map(it => it.split("="))) {
        await command("Network.setCookie", { name, value, url: site });
      }
      await run(() => { window.hasStarted = false; });
      await command("Page.navigate", { url: site + path });
      await until(path, () => run(() => window.hasStarted).catch(() => false));
    },

    async click(selector, text) {
      const box = await until(text, async () => (await find(selector)).find(it => it.text.startsWith(text)));
      const at = { x: box.x + box.width / 2, y: box.y + box.height / 2, button: "left", clickCount: 1 };
      for (const type of ["mousePressed", "mouseReleased"]) await command("Input.dispatchMouseEvent", { type, ...at });
    },

    // Gives the colors in a box, as rows of [red, green, blue].
    async pixels({ x, y, width, height }) {
      const [left, top] = [Math.round(x), Math.round(y)];
      const clip = { x: left, y: top, width: Math.round(x + width) - left, height: Math.round(y + height) - top, scale: 1 };
      return readPng(await capture(clip));
    },

    // If PICTURES names a folder, this saves the screen there.
    async savePicture(name) {
      if (!process.env.PICTURES) return;
      mkdirSync(process.env.PICTURES, { recursive: true });
      writeFileSync(`${process.env.PICTURES}/${name}.png`, await capture());
    },
  };
}

// Reads the kinds of PNG that Chromium writes, which have eight bits to a channel.
function readPng(file) {
  const [width, height, channels] = [file.readUInt32BE(16), file.readUInt32BE(20), file[25] === 6 ? 4 : 3];
  const parts = [];
  for (let at = 8; at < file.length; at += 12 + file.readUInt32BE(at)) {
    if (file.toString("latin1", at + 4, at + 8) === "IDAT") parts.push(file.subarray(at + 8, at + 8 + file.readUInt32BE(at)));
  }

  const [bytes, stride, rows] = [inflateSync(Buffer.concat(parts)), 1 + width * channels, []];
  for (let y = 0, above = []; y < height; y++) {
    const row = bytes.subarray(y * stride + 1, (y + 1) * stride);
    for (let i = 0; i < row.length; i++) {
      const [left, up, corner] = [row[i - channels] ?? 0, above[i] ?? 0, above[i - channels] ?? 0];
      const distance = value => Math.abs(left + up - corner - value);
      const nearest = [left, up, corner].sort((a, b) => distance(a) - distance(b))[0];
      row[i] += [0, left, up, (left + up) >> 1, nearest][bytes[y * stride]];
    }
    rows.push(Array.from({ length: width }, (_, x) => [...row.subarray(x * channels, x * channels + 3)]));
    above = row;
  }
  return rows;
}
