#!/usr/bin/env node
// Opens tools with 100 materials in the built site, and changes an edge in each. Neither may take
// too long. Page tests can't tell, since their clock is simulated.
import { spawn } from "node:child_process";
import { mkdtempSync, readFileSync, rmSync } from "node:fs";
import { createServer } from "node:http";
import { tmpdir } from "node:os";
import { extname, join } from "node:path";

const materials = 100;
const edges = 200;

const job = (material, minutes, speed = 200) => ({
  material: `M${material % materials}`,
  speed,
  minutes,
  parts: 1,
});
const edge = (jobs, outcome = "worn") => ({ jobs, outcome, day: "2026-03-09", note: "" });

let seed = 1;
const below = (n) => (seed = (seed * 48271) % 2147483647) % n;
const someJob = (material) => job(material, 5 + below(10), 170 + 10 * below(7));
const someJobs = (count) => Array.from({ length: count }, () => someJob(below(materials)));
const endings = ["worn", "worn", "still_good", "still_good", "broke", "collision"];
const ending = () => endings[below(endings.length)];

// Each has its limit in seconds, and gives an edge by its number. The fit's work depends on which
// materials share an edge, and the last ties so many together that it can't be passed over.
const logs = [
  ["each material with the next", 10, (i) => edge([job(i, 15), job(i + 1, 11 + (i % 9))])],
  ["each material alone", 10, (i) => edge([someJob(i)])],
  ["one material before each other", 10, (i) => edge([job(0, 10), someJob(i)])],
  ["any two materials", 10, (i) => edge([...someJobs(1), someJob(i)])],
  ["up to five, and every ending", 30, (i) => edge([...someJobs(below(5)), someJob(i)], ending())],
];

function logOf(edgeAt) {
  const finished = Array.from({ length: edges }, (_, i) => [i + 1, edgeAt(i)]);
  const setup = { name: "Rougher", edge_price: 4.5, hourly_rate: 75 };
  const tool = { setup, current: [job(0, 30)], finished, last_number: finished.length };
  return JSON.stringify({ tools: [[1, tool]], last_id: 1 });
}

const types = { ".html": "text/html", ".js": "text/javascript", ".css": "text/css" };
const server = createServer((request, response) => {
  const path = join(process.env.SITE, request.url === "/" ? "index.html" : request.url);
  try {
    const body = readFileSync(path);
    response.writeHead(200, { "content-type": types[extname(path)] ?? "image/svg+xml" }).end(body);
  } catch {
    response.writeHead(404).end();
  }
}).listen(0, "127.0.0.1");

const profile = mkdtempSync(join(tmpdir(), "edge-log-"));
const flags = ["--headless", "--remote-debugging-pipe", `--user-data-dir=${profile}`];
if (process.env.STET_NO_BROWSER_SANDBOX) flags.push("--no-sandbox");
const browser = spawn(process.env.CHROME_PATH ?? "chromium", flags, {
  stdio: ["ignore", "ignore", "ignore", "pipe", "pipe"],
});

// The DevTools protocol sends JSON, with a zero after each message.
const waiting = [];
let unread = "";
browser.stdio[4].setEncoding("utf8").on("data", (text) => {
  const messages = (unread + text).split("\0");
  unread = messages.pop();
  for (const reply of messages.map((it) => JSON.parse(it))) waiting[reply.id]?.(reply.result);
});

function send(method, params = {}, sessionId) {
  return new Promise((resolve) => {
    const id = waiting.push(resolve) - 1;
    browser.stdio[3].write(JSON.stringify({ id, method, params, sessionId }) + "\0");
  });
}

async function openTab() {
  const { browserContextId } = await send("Target.createBrowserContext");
  const url = `http://127.0.0.1:${server.address().port}/`;
  const { targetId } = await send("Target.createTarget", { url, browserContextId });
  const { sessionId } = await send("Target.attachToTarget", { targetId, flatten: true });

  // Runs a function in the page until it returns true, and gives the seconds that took.
  return async (step, argument) => {
    const expression = `(${step})(${JSON.stringify(argument)})`;
    const start = performance.now();
    while ((await send("Runtime.evaluate", { expression }, sessionId))?.result.value !== true) {
      if (performance.now() - start > 120_000) throw new Error(`It never got past ${expression}`);
      await new Promise((resolve) => setTimeout(resolve, 20));
    }

    return (performance.now() - start) / 1000;
  };
}

function click(label) {
  const controls = [...document.querySelectorAll("button, label")];
  const control = controls.find((it) => it.textContent.trim().startsWith(label) && !it.disabled);
  control?.click();
  return control !== undefined;
}

// Puts a log in place of the one that's saved, once there is one.
function reloadWith(log) {
  const key = Object.keys(localStorage).find((it) => it.endsWith("shop"));
  if (key === undefined) return false;
  localStorage.setItem(key, log);
  location.reload();
  return true;
}

function showsEdge(number) {
  const newest = document.querySelector(`[aria-label="Correct edge ${number}"]`);
  return newest !== null && document.querySelector(".readout") !== null;
}

try {
  for (const [name, mostSeconds, edgeAt] of logs) {
    const run = await openTab();
    await run(click, "Log ");
    const opening = (await run(reloadWith, logOf(edgeAt))) + (await run(showsEdge, edges));
    await run(click, "Change edge");
    await run(click, "Worn out");
    const changing = (await run(click, "Start a fresh edge")) + (await run(showsEdge, edges + 1));
    console.log(`${name}: ${opening.toFixed(1)} s to open, ${changing.toFixed(1)} s to change`);
    if (Math.max(opening, changing) >= mostSeconds) process.exitCode = 1;
  }
} finally {
  server.close();
  send("Browser.close");
  await new Promise((resolve) => browser.on("exit", resolve));
  rmSync(profile, { recursive: true, force: true, maxRetries: 5 });
}
