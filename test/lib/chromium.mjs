// Drives the built page in Chromium, with a process for each tab. A page test can't show what a
// busy tab does, since it waits for every tab after each step.
import { spawn } from "node:child_process";
import { once } from "node:events";
import { existsSync, mkdtempSync, readFileSync, rmSync } from "node:fs";
import { createServer } from "node:http";
import { tmpdir } from "node:os";
import { extname, join } from "node:path";
import { setTimeout as sleep } from "node:timers/promises";

const types = { ".html": "text/html", ".js": "text/javascript", ".css": "text/css" };

// These run in the page.
const helpers = `
  var field = () => document.getElementById("directions");
  var chooser = () => document.querySelector("select");
  var walks = () => [...document.querySelectorAll("[role=menuitemradio]")];
  var press = label => [...document.querySelectorAll("button, [role=menuitemradio]")]
    .findLast(button => (button.ariaLabel ?? button.textContent.trim()) == label).click();
  var enter = (control, value) => {
    control.value = value;
    for (const kind of ["input", "change"]) control.dispatchEvent(new Event(kind, { bubbles: true }));
  };
`;

// Calls `steps` with a function that opens a tab.
export async function withChromium(steps) {
  const server = createServer((request, response) => {
    if (request.url === "/hold") return server.emit("hold", response);
    const file = join(process.env.SITE, request.url === "/" ? "index.html" : request.url);
    if (!existsSync(file)) return response.writeHead(404).end();
    response.writeHead(200, { "content-type": types[extname(file)] ?? "" }).end(readFileSync(file));
  });
  await once(server.listen(0, "127.0.0.1"), "listening");
  const origin = `http://127.0.0.1:${server.address().port}`;

  const profile = mkdtempSync(join(tmpdir(), "trail-"));
  const chromium = spawn(
    process.env.CHROME_PATH ?? "chromium",
    ["--headless", "--no-sandbox", "--remote-debugging-pipe", `--user-data-dir=${profile}`],
    { stdio: ["ignore", "ignore", "ignore", "pipe", "pipe"], timeout: 300_000 },
  );
  const waiting = [];
  let unread = "";
  chromium.stdio[4].setEncoding("utf8").on("data", more => {
    const messages = (unread + more).split("\0");
    unread = messages.pop();
    for (const message of messages) {
      const { id, result } = JSON.parse(message);
      waiting[id - 1]?.(result);
    }
  });
  const call = (method, params, sessionId) => new Promise(answer => {
    const id = waiting.push(answer);
    chromium.stdio[3].write(`${JSON.stringify({ id, method, params, sessionId })}\0`);
  });

  async function openTab() {
    const blank = { url: "about:blank", newWindow: true, width: 1280, height: 800 };
    const { targetId } = await call("Target.createTarget", blank);
    const { sessionId } = await call("Target.attachToTarget", { targetId, flatten: true });
    const tab = {
      call: (method, params) => call(method, params, sessionId),
      async run(code) {
        const params = { expression: helpers + code, awaitPromise: true, returnByValue: true };
        const answer = await tab.call("Runtime.evaluate", params);
        if (answer?.exceptionDetails) throw new Error(`${code}: ${answer.result.description}`);
        return answer?.result.value;
      },
      async waitFor(condition) {
        while (!(await tab.run(`Boolean(${condition})`))) await sleep(20);
      },
      async load() {
        await tab.run("window.isOld = true");
        await tab.call("Page.navigate", { url: origin });
        await tab.waitFor("!window.isOld && field()");
      },
      async settle() {
        await sleep(100);
        await tab.waitFor(`!document.querySelector(".tools [aria-busy=true]")`);
      },
      // The tab hears nothing while `meanwhile` runs, and then runs `code` before it can catch up.
      async runLate(code, meanwhile) {
        const held = once(server, "hold");
        const done = tab.run(`{
          const request = new XMLHttpRequest();
          request.open("GET", "/hold", false);
          request.send();
        } ${code}`);
        const [response] = await held;
        await meanwhile();
        response.end();
        await done;
      },
    };
    await tab.call("Emulation.setFocusEmulationEnabled", { enabled: true });
    await tab.load();
    return tab;
  }

  const stopped = once(chromium, "exit");
  try {
    await Promise.race([steps(openTab), stopped.then(() => Promise.reject("Chromium stopped."))]);
  } finally {
    if (!chromium.killed) call("Browser.close");
    await stopped;
    server.close();
    rmSync(profile, { recursive: true, force: true, maxRetries: 10 });
  }
}
