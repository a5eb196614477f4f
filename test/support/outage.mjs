// Times each screen on a network of 200 stations, before and after its only gateway, S0, fails.
import assert from "node:assert/strict";
import { withBrowser } from "./browser.mjs";
import { admin, call, inDays, origin, post, withServer } from "./server.mjs";

const stationCount = 200;
const volcanoCount = 33;

// `reaches` gives the numbers of the stations that station i sends to.
async function listNetwork(reaches) {
  const volcanoes = [];
  for (let i = 0; i < volcanoCount; i++) {
    volcanoes.push(await call("volcanoes/add", { volcano: { name: `V${i}`, required: 2 } }));
  }

  const unlinked = Array.from({ length: stationCount }, (_, i) => ({
    name: `S${i}`,
    north: 63.6 + Math.floor(i / 20) * 0.25,
    west: 22 - (i % 20) * 0.4,
    reaches: [],
  }));
  const ids = [];
  for (const station of unlinked) ids.push(await call("stations/add", { station }));
  for (const [i, was] of unlinked.entries()) {
    const next = [...(i === 0 ? ["observatory"] : []), ...reaches(i).map((other) => ids[other])];
    await call("stations/update", { id: ids[i], change: { was, now: { ...was, reaches: next } } });
    for (const n of [2 * i, 2 * i + 1]) {
      const volcano_ids = [volcanoes[n % volcanoCount]];
      await call("sensors/add", { sensor: { name: `G${n}`, instrument: "gps", station_id: ids[i], volcano_ids } });
    }
  }
  return ids;
}

function book(station_id, firstDay, length) {
  const dates = { first: inDays(firstDay), last: inDays(firstDay + length - 1) };
  return post("bookings/book", { request: { station_id, dates, work: "Refit" } });
}

async function bookSeason(ids) {
  let confirmed = 0;
  for (let i = 2; i < stationCount; i++) {
    for (const later of [0, 90]) confirmed += (await book(ids[i], 1 + ((37 * i) % 86) + later, 4)).ok;
  }
  return confirmed;
}

async function timed(step) {
  const began = performance.now();
  await step();
  return Math.round(performance.now() - began);
}

// Returns how many milliseconds each step took, and what the screens said.
async function walk(tab, ids) {
  const [times, seen] = [{}, {}];
  const open = async (step, address, selector) => {
    await tab.visit(step, origin + address);
    await tab.run(step, `await until(() => all("${selector}").length > 0)`);
  };
  const timeOpening = async (step, ...place) => (times[step] = await timed(() => open(step, ...place)));
  const timeScript = async (step, script) => (times[step] = await timed(() => tab.run(step, script)));
  const read = (selector) => tab.run(`Reading ${selector}`, `return texts("${selector}")`);

  await timeOpening("Opening the map", "/", ".figure");
  seen.counts = await read(".figure");
  seen.flagged = await read(".attention a");
  await timeScript("Its next day", `
    const [today] = texts("h1");
    click("Next day");
    await until(() => texts("h1")[0] !== today);
  `);
  seen.causes = await read(".silent small");
  await timeOpening("Opening the calendar", "/calendar", "a.bar");
  await timeOpening("Opening Bookings", "/bookings", "tbody .badge");
  await open("Opening Network", "/network", "tbody button");
  await timeScript("Opening a volcano's form", `click("Edit V0"); await until(() => all("dialog input").length > 0)`);
  await timeScript("Retyping its number", `
    for (const text of ["", "3"]) { type("Working sensors needed", text); await painted(); }
  `);
  await tab.run("Closing the volcano's form", `
    type("Working sensors needed", "2");
    all("dialog footer button")[1].click();
    await until(() => all("dialog input").length === 0);
  `);
  await open("Opening a booking's form", `/book?station=${ids[1]}`, "form .notice");
  await timeScript("Previewing 90 days at S1", `type("Last day", "${inDays(89)}"); await painted()`);
  seen.preview = await read("form .notice :is(strong, li, p)");
  await tab.run("Putting the last day back", `type("Last day", "${inDays(0)}"); await painted()`);
  return { times, seen };
}

// Another process may hold up any one try, so each step counts its quickest of two.
async function walkTwice(tab, ids) {
  const [first, second] = [await walk(tab, ids), await walk(tab, ids)];
  for (const step in first.times) first.times[step] = Math.min(first.times[step], second.times[step]);
  return first;
}

// Checks the times, and returns what was seen during the outage.
export async function playOutage(reaches) {
  let outage;
  await withServer(() => withBrowser(async (tab) => {
    const ids = await listNetwork(reaches);
    const confirmed = await bookSeason(ids);
    await tab.visit("Signing in", `${origin}/healthz`);
    await tab.run("Signing in", `await fetch("/_calls/account/sign_in", {
      method: "POST", headers: { "content-type": "application/json" }, body: '${JSON.stringify(admin)}',
    })`);

    const before = await walkTwice(tab, ids);
    const reported = { equipment: { kind: "station", id: ids[0] }, note: "Iced up" };
    const failure = await call("failures/report", { reported });
    const after = await walkTwice(tab, ids);
    let refusal;
    const refusing = await timed(async () => (refusal = await book(ids[1], 0, 90)));
    await call("failures/report_repaired", { id: failure });
    const repaired = await walk(tab, ids);

    const steps = Object.keys(before.times);
    for (const step of steps) console.log(`${step}: ${before.times[step]} ms, then ${after.times[step]} ms`);
    console.log(`Refusing 90 days: ${refusing} ms`);
    assert(!refusal.ok && after.seen.counts.every((it) => it.startsWith("0 of")));
    assert.deepEqual([before, after, repaired].map((it) => it.seen.flagged.length), [0, confirmed, 0]);
    outage = { ...after.seen, confirmed, refusal: refusal.text };
    assert.deepEqual(steps.filter((it) => after.times[it] > Math.max(2000, 2 * before.times[it])), []);
    assert(refusing < 1000, "the refusal was too slow");
  }));
  return outage;
}
