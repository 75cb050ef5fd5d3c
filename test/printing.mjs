#!/usr/bin/env node
// Prints the example to PDF in Chromium. A page test can't split a printout into pages, and it sees
// changes that come too late to reach the paper.
import assert from "node:assert/strict";
import { spawn } from "node:child_process";
import { once } from "node:events";
import fs from "node:fs";
import http from "node:http";
import os from "node:os";
import path from "node:path";
import { setTimeout as sleep } from "node:timers/promises";

const papers = {
  "Letter": { paperWidth: 8.5, paperHeight: 11 },
  "A4": { paperWidth: 8.27, paperHeight: 11.69 },
  "Letter on its side": { paperWidth: 8.5, paperHeight: 11, landscape: true },
  "A4 on its side": { paperWidth: 8.27, paperHeight: 11.69, landscape: true },
};

const types = { ".html": "text/html", ".js": "text/javascript", ".css": "text/css" };
const server = http.createServer((request, response) => {
  const file = path.join(process.env.SITE, request.url === "/" ? "index.html" : request.url);
  fs.readFile(file, (error, body) => {
    response.writeHead(error ? 404 : 200, { "content-type": types[path.extname(file)] ?? "" });
    response.end(body);
  });
});
await once(server.listen(0, "127.0.0.1"), "listening");

// It only loads this site, and Chromium's sandbox won't start in many containers.
const profile = fs.mkdtempSync(path.join(os.tmpdir(), "printing-"));
const chromium = spawn(
  process.env.CHROME_PATH ?? "chromium",
  ["--headless", "--no-sandbox", "--remote-debugging-pipe", `--user-data-dir=${profile}`],
  { stdio: ["ignore", "ignore", "ignore", "pipe", "pipe"] },
);
process.on("exit", () => chromium.kill());
setTimeout(() => assert.fail("Chromium took over two minutes."), 120_000).unref();

// Chromium's DevTools protocol is JSON, with a zero byte after each message.
const waiting = [];
let unread = "";
chromium.stdio[4].on("data", bytes => {
  const messages = (unread + bytes).split("\0");
  unread = messages.pop();
  for (const reply of messages.map(text => JSON.parse(text))) waiting[reply.id]?.(reply);
});

async function send(method, params, sessionId) {
  const reply = await new Promise(resolve => {
    const id = waiting.push(resolve) - 1;
    chromium.stdio[3].write(JSON.stringify({ id, method, params, sessionId }) + "\0");
  });
  assert.ifError(reply.error);
  return reply.result;
}

const url = `http://127.0.0.1:${server.address().port}/`;
const { targetId } = await send("Target.createTarget", { url: "about:blank" });
const { sessionId } = await send("Target.attachToTarget", { targetId, flatten: true });
await send("Page.navigate", { url }, sessionId);

async function evaluate(expression) {
  return (await send("Runtime.evaluate", { expression, returnByValue: true }, sessionId)).result.value;
}

const count = selector => evaluate(`document.querySelectorAll("${selector}").length`);
const print = async paper => atob((await send("Page.printToPDF", paper, sessionId)).data);
const countPages = pdf => pdf.match(/\/Type \/Page\b/g).length;
const contents = pdf => pdf.match(/stream\n.*?endstream/gs).join();

while (!(await count(".tool"))) await sleep(100);

// A drag that's refused mustn't leave anything that would be printed. The Screwdriver is about
// eight holes long, so this takes it one hole above row A.
const { x, y, width, height } = await evaluate(
  `document.querySelector("#tool-20 .handle").getBoundingClientRect().toJSON()`,
);
for (const [type, rise] of [["mousePressed", 0], ["mouseMoved", 1], ["mouseReleased", 1]]) {
  const spot = { x: x + width / 2, y: y + (2 - rise) * height / 8 };
  await send("Input.dispatchMouseEvent", { type, ...spot, button: "left" }, sessionId);
}
assert.match(await evaluate("document.body.innerText"), /Not moved. A peg would miss the board./);

// Each sheet of silhouettes has to take exactly one upright page, whatever paper is asked for. The
// map and the example's hook list take two more.
for (const [name, paper] of Object.entries(papers)) {
  assert.equal(countPages(await print(paper)), 2 + 10, `the number of pages on ${name}`);
  assert.equal(await count(".paper"), 10);
}

async function printWithBenchesTyped(text) {
  await evaluate(`document.querySelector(".benches input").select()`);
  await send("Input.insertText", { text }, sessionId);
  return await print(papers.A4);
}

const forFour = contents(await print(papers.A4));
const justTyped = contents(await printWithBenchesTyped("12"));
await evaluate("document.activeElement.blur()");
assert.match(await evaluate(`document.querySelector("#purchases").textContent`), /For 12 benches/);
const forTwelve = contents(await print(papers.A4));
assert.ok(justTyped === forTwelve && forTwelve !== forFour, "the typed number is on the paper");
assert.ok(contents(await printWithBenchesTyped("0")) === forTwelve, "a refused one changes nothing");

await Promise.all([once(chromium, "exit"), send("Browser.close")]);
fs.rmSync(profile, { recursive: true, force: true, maxRetries: 5 });
server.close();
