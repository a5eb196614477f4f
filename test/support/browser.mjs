// Drives Chromium over its debugging pipe. Page tests have a simulated clock, so they can't time
// anything.
import assert from "node:assert/strict";
import { spawn } from "node:child_process";
import { once } from "node:events";
import { mkdtempSync, rmSync } from "node:fs";
import { tmpdir } from "node:os";
import { join } from "node:path";
import { setTimeout as sleep } from "node:timers/promises";

// No step needs more than a few seconds, so one that takes this long is stuck.
const stuckAfter = 20_000;

// These run in the page, ahead of each script.
const helpers = `
  const all = (selector) => [...document.querySelectorAll(selector)];
  const texts = (selector) => all(selector).map((it) => it.textContent.trim());
  const click = (label) => document.querySelector('[aria-label="' + label + '"]').click();
  const type = (label, text) => {
    const field = all("label").find((it) => it.textContent.startsWith(label)).control;
    field.value = text;
    for (const name of ["input", "change"]) field.dispatchEvent(new Event(name, { bubbles: true }));
  };
  const painted = () => new Promise((done) => requestAnimationFrame(() => setTimeout(done)));

  // The server draws a visit's first screen. Until the script has taken that over, it may lose a click.
  const isReady = () => document.readyState === "complete" && all("[aria-busy=true]").length === 0;
  const until = async (holds) => {
    do await painted(); while (!(isReady() && holds()));
    await painted();
  };
`;

// Each of the tab's methods takes the name of its step first, which a failure then gives.
export async function withBrowser(scene) {
  const profile = mkdtempSync(join(tmpdir(), "downtime-browser-"));
  const flags = ["--headless", "--remote-debugging-pipe", "--window-size=1280,800"];
  if (process.env.STET_NO_BROWSER_SANDBOX) flags.push("--no-sandbox");
  const chromium = spawn(process.env.CHROME_PATH ?? "chromium", [...flags, `--user-data-dir=${profile}`], {
    stdio: ["ignore", "ignore", "ignore", "pipe", "pipe"],
    timeout: 540_000,
  });
  const stopped = once(chromium, "exit");
  const waiting = new Map();
  let [lastId, unread] = [0, ""];
  chromium.stdio[4].setEncoding("utf8").on("data", (text) => {
    const messages = (unread + text).split("\0");
    unread = messages.pop();
    for (const message of messages.map((it) => JSON.parse(it))) waiting.get(message.id)?.(message);
  });

  async function send(step, method, params, sessionId) {
    const id = ++lastId;
    chromium.stdio[3].write(`${JSON.stringify({ id, method, params, sessionId })}\0`);
    const answered = new Promise((done) => waiting.set(id, done));
    const reply = await Promise.race([
      answered,
      stopped.then(() => ({ error: "Chromium stopped" })),
      sleep(stuckAfter, { error: `stuck for ${stuckAfter} ms` }, { ref: false }),
    ]);
    assert(!reply.error && !reply.result.exceptionDetails, `${step}: ${JSON.stringify(reply)}`);
    return reply.result;
  }

  try {
    const { targetId } = await send("Opening a tab", "Target.createTarget", { url: "about:blank" });
    const { sessionId } = await send("Opening a tab", "Target.attachToTarget", { targetId, flatten: true });
    await scene({
      visit: (step, url) => send(step, "Page.navigate", { url }, sessionId),
      async run(step, script) {
        const expression = `(async () => { ${helpers} ${script} })()`;
        const asked = { expression, awaitPromise: true, returnByValue: true };
        return (await send(step, "Runtime.evaluate", asked, sessionId)).result.value;
      },
    });
  } finally {
    // A signal would leave its helpers still writing to the profile.
    await send("Closing Chromium", "Browser.close").catch(() => chromium.kill("SIGKILL"));
    await stopped;
    rmSync(profile, { recursive: true, maxRetries: 10 });
  }
}
