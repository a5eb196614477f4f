// Starts the built server, and calls it as its admin.
import assert from "node:assert/strict";
import { spawn } from "node:child_process";
import { once } from "node:events";
import { mkdtempSync, rmSync } from "node:fs";
import { createServer } from "node:net";
import { tmpdir } from "node:os";
import { join } from "node:path";
import { setTimeout as sleep } from "node:timers/promises";

async function freePort() {
  const probe = createServer().listen(0, "127.0.0.1");
  await once(probe, "listening");
  const { port } = probe.address();
  await once(probe.close(), "close");
  return port;
}

const port = await freePort();
export const origin = `http://127.0.0.1:${port}`;
export const admin = { email: "admin@example.com", password: "a-long-test-password" };
let cookie = "";

export async function post(name, body) {
  const reply = await fetch(`${origin}/_calls/${name}`, {
    method: "POST",
    headers: { "content-type": "application/json", origin, cookie },
    body: JSON.stringify(body),
    signal: AbortSignal.timeout(20_000),
  }).catch((error) => assert.fail(`${name}: ${error.message}`));
  cookie ||= reply.headers.getSetCookie().map((line) => line.split(";")[0]).join("; ");
  return { ok: reply.ok, text: await reply.text() };
}

export async function call(name, body) {
  const reply = await post(name, body);
  assert(reply.ok, `${name}: ${reply.text}`);
  return reply.text && JSON.parse(reply.text);
}

async function waitForServer() {
  for (let tries = 0; tries < 300; tries++) {
    if (await fetch(`${origin}/healthz`).then((reply) => reply.ok, () => false)) return;
    await sleep(100);
  }
  assert.fail("the server didn't start");
}

export const start = Date.now();
export const inDays = (days) => new Date(start + days * 86_400_000).toISOString().slice(0, 10);

export async function withServer(scene) {
  const folder = mkdtempSync(join(tmpdir(), "downtime-"));
  const settings = {
    PORT: String(port),
    DATA: join(folder, "data"),
    ADMIN_EMAIL: admin.email,
    ADMIN_PASSWORD: admin.password,
  };
  const server = spawn(process.env.PROGRAM, {
    env: { ...process.env, ...settings },
    stdio: "ignore",
    timeout: 540_000,
  });
  const stopped = once(server, "exit");
  try {
    await waitForServer();
    await call("account/sign_in", admin);
    await scene();
  } finally {
    server.kill();
    await stopped;
    rmSync(folder, { recursive: true });
  }
}
