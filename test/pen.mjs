#!/usr/bin/env node
// Stet's test tabs have no pen, so this drives the built site with the one that Chromium emulates.
import assert from "node:assert/strict";
import { spawn } from "node:child_process";
import { once } from "node:events";
import { mkdtempSync, readFileSync, rmSync } from "node:fs";
import { createServer } from "node:http";
import { tmpdir } from "node:os";
import { extname, join } from "node:path";
import { setTimeout as sleep } from "node:timers/promises";

const types = { ".html": "text/html", ".js": "text/javascript", ".svg": "image/svg+xml" };
const server = createServer((request, response) => {
  const file = join(process.env.SITE, request.url === "/" ? "index.html" : request.url);
  response.setHeader("content-type", types[extname(file)]);
  response.end(readFileSync(file));
}).listen(0, "127.0.0.1");
await once(server, "listening");
const origin = `http://127.0.0.1:${server.address().port}`;

// It only ever opens this site, and its own sandbox won't start in a container.
const profile = mkdtempSync(join(tmpdir(), "pen-"));
const chromium = spawn(
  process.env.CHROME || process.env.CHROME_PATH || "chromium",
  ["--headless", "--no-sandbox", "--remote-debugging-pipe", `--user-data-dir=${profile}`],
  { stdio: ["ignore", "ignore", "ignore", "pipe", "pipe"], timeout: 300_000 },
);

const replies = [];
let unread = "", sessionId;
chromium.stdio[4].setEncoding("utf8").on("data", text => {
  const messages = (unread + text).split("\0");
  unread = messages.pop();
  for (const reply of messages.map(message => JSON.parse(message))) replies[reply.id]?.(reply);
});

const closed = once(chromium, "close");

async function send(method, params = {}) {
  const answered = new Promise(resolve => {
    const id = replies.push(resolve) - 1;
    chromium.stdio[3].write(JSON.stringify({ id, method, params, sessionId }) + "\0");
  });
  const reply = await Promise.race([answered, closed]);
  assert(reply.result, `${method}: ${reply.error?.message ?? "Chromium has closed"}`);
  return reply.result;
}

// Runs code in the page, once it has drawn what came before.
async function ask(code) {
  const expression = `new Promise(requestAnimationFrame).then(() => ${code})`;
  const { result } = await send("Runtime.evaluate", { expression, awaitPromise: true, returnByValue: true });
  assert.notEqual(result.subtype, "error", result.description);
  return result.value;
}

const textOf = selector => ask(`document.querySelector("${selector}")?.textContent`);

async function until(selector) {
  while ((await textOf(selector)) === undefined) await sleep(50);
}

async function openTaleOne() {
  await move("mouse", { x: 0, y: 0 });
  await send("Storage.clearDataForOrigin", { origin, storageTypes: "local_storage" });
  await send("Page.navigate", { url: origin });
  await until(".plot");
}

const middleOf = name => ask(`{
  const box = document.querySelector(".plot[aria-label^='${name}:']").getBoundingClientRect();
  return { x: box.x + box.width / 2, y: box.y + box.height / 2 };
}`);

const move = (pointerType, at) => send("Input.dispatchMouseEvent", { type: "mouseMoved", pointerType, ...at });

async function press(pointerType, at) {
  for (const type of ["mousePressed", "mouseReleased"]) {
    await send("Input.dispatchMouseEvent", { type, pointerType, button: "left", clickCount: 1, ...at });
  }
}

// Each way to point at a plot or press it.
const devices = {
  async pen(at) {
    await press("pen", at);
    await move("pen", { x: -1, y: -1 });
  },
  async hoveringPen(at) {
    for (const name of ["C5", "D4", "D3"]) await move("pen", await middleOf(name));
    await move("pen", at);
    await sleep(100);
    await press("pen", at);
  },
  async finger(at) {
    await send("Input.dispatchTouchEvent", { type: "touchStart", touchPoints: [at] });
    await send("Input.dispatchTouchEvent", { type: "touchEnd", touchPoints: [] });
  },
  restingMouse: at => move("mouse", at),
  async mouse(at) {
    await move("mouse", at);
    await press("mouse", at);
  },
};

const tap = async (device, name) => devices[device](await middleOf(name));

// The plots of the turn that's foretold and the one that was played.
async function told() {
  const plotIn = async note => (await textOf(`${note} h3`))?.match(/ at (\w\d)/)[1];
  return { foretold: await plotIn(".foreseen"), played: await plotIn(".past") };
}

async function penTapsOnceToSeeAndAgainToPlace() {
  await openTaleOne();
  for (const name of ["D3", "D4"]) {
    await tap("pen", name);
    await sleep(600);
    assert.deepEqual(await told(), { foretold: name, played: undefined });
    assert.equal(await textOf(".tray > button:disabled"), "Undo");
  }

  await tap("pen", "D4");
  await until(".banner");
  assert.equal(await textOf(".past li"), "The tanuki at D4 became a kettle.");
  assert.equal(await textOf(".banner h2"), "Pon poko pon! You did it.");

  await openTaleOne();
  await tap("mouse", "D4");
  assert.equal((await told()).played, "D4");
}

const isPen = device => device === "pen" || device === "hoveringPen";

// A click always places its tile. A tap does only where it's foretold, and a pen's only after its own.
function places(first, second, isSamePlot) {
  if (second === "restingMouse") return false;
  return second === "mouse" || (isSamePlot && (isPen(first) || !isPen(second)));
}

async function everyPairOfDevices() {
  for (const first of Object.keys(devices).filter(device => device !== "mouse")) {
    for (const second of Object.keys(devices)) {
      for (const name of ["D3", "D4"]) {
        const taps = `${first} on D3, then ${second} on ${name}`;
        await openTaleOne();
        await tap(first, "D3");
        await sleep(200);
        assert.deepEqual({ taps, ...(await told()) }, { taps, foretold: "D3", played: undefined });
        await tap(second, name);
        await sleep(200);
        const [foretold, played] = places(first, second, name === "D3") ? [undefined, name] : [name];
        assert.deepEqual({ taps, ...(await told()) }, { taps, foretold, played });
      }
    }
  }
}

try {
  const { targetId } = await send("Target.createTarget", { url: "about:blank" });
  ({ sessionId } = await send("Target.attachToTarget", { targetId, flatten: true }));
  await send("Emulation.setDeviceMetricsOverride", { width: 768, height: 1024, deviceScaleFactor: 1, mobile: true });
  await send("Emulation.setTouchEmulationEnabled", { enabled: true });
  await penTapsOnceToSeeAndAgainToPlace();
  await everyPairOfDevices();
} finally {
  server.close();
  chromium.kill();
  await closed;
  rmSync(profile, { recursive: true, force: true, maxRetries: 5 });
}
