// The network is a ladder. Each rung has two stations, and both reach both on the rung below. So
// either one of a pair can be off, and never the two together.
import assert from "node:assert/strict";
import { call, inDays, post, start, withServer } from "./server.mjs";

const rungCount = 100;
const volcanoCount = 33;

// Each volcano has at least 12 sensors, and needs the 6 on one side of the ladder.
async function listNetwork() {
  const volcanoes = [];
  for (let i = 0; i < volcanoCount; i++) {
    volcanoes.push(await call("volcanoes/add", { volcano: { name: `Volcano ${i}`, required: 6 } }));
  }

  const rungs = [];
  for (let i = 0; i < rungCount; i++) {
    const pair = [];
    for (const side of [0, 1]) {
      const place = { north: 63.5 + (i % 10) * 0.28 + side * 0.1, west: 22 - i * 0.07 };
      const reaches = rungs.at(-1) ?? ["observatory"];
      const station = { name: `Mast ${i}.${side}`, ...place, reaches };
      const station_id = await call("stations/add", { station });
      for (const instrument of ["gps", "seismometer"]) {
        const name = `${instrument} ${i}.${side}`;
        const volcano_ids = [volcanoes[i % volcanoCount]];
        await call("sensors/add", { sensor: { name, instrument, station_id, volcano_ids } });
      }
      pair.push(station_id);
    }
    rungs.push(pair);
  }
  return { volcanoes, rungs };
}

async function race(pair, firstDay) {
  const dates = { first: inDays(firstDay), last: inDays(firstDay + 89) };
  const ask = (station_id) => post("bookings/book", { request: { station_id, dates, work: "Refit" } });
  const refused = (await Promise.all(pair.map(ask))).filter((reply) => !reply.ok);
  assert.equal(refused.length, 1);
  assert.match(refused[0].text, /Not confirmed\. With this downtime, Volcano/);
}

// One booking goes to a rung's left station as another goes to its right, and only one may. Then
// that one crosses the rung, which is safe only because it gives up the station that it had.
async function raceChanges(from, to, firstDay) {
  const dates = { first: inDays(firstDay), last: inDays(firstDay + 89) };
  const at = (station_id) => ({ station_id, dates, work: "Refit" });
  const ids = [];
  for (const station of from) ids.push(await call("bookings/book", { request: at(station) }));
  const change = (i, was, now) =>
    post("bookings/change", { id: ids[i], edited: { was: at(was), now: at(now) } });
  const replies = await Promise.all([0, 1].map((i) => change(i, from[i], to[i])));
  assert.equal(replies.filter((reply) => reply.ok).length, 1, replies[0].text);
  const [winner, loser] = replies[0].ok ? [0, 1] : [1, 0];
  assert.match(replies[loser].text, /Not confirmed\. With this downtime, Volcano/);
  assert((await change(winner, to[winner], to[loser])).ok);
  const { bookings } = await call("schedule/plan", {});
  assert.equal(bookings[ids[winner]].station_id, to[loser]);
  assert.equal(bookings[ids[loser]].station_id, from[loser]);
}

// Both stations of the lowest rung fail, which silences every sensor until one is repaired.
async function workAroundFailures(volcanoes, rungs) {
  const failures = [];
  for (const id of rungs[0]) {
    const reported = { equipment: { kind: "station", id }, note: "Iced up" };
    const replies = await Promise.all([1, 2, 3].map(() => post("failures/report", { reported })));
    const kept = replies.filter((reply) => reply.ok);
    assert.equal(kept.length, 1);
    failures.push(JSON.parse(kept[0].text));
  }

  const dates = { first: inDays(300), last: inDays(389) };
  const request = { station_id: rungs[0][0], dates, work: "Repair" };
  const allowances = [];
  for (const volcano_id of volcanoes) {
    assert.match((await post("bookings/book", { request })).text, /With or without this downtime/);
    const asked = { volcano_id, required: 0, dates, reason: "Repair" };
    allowances.push(await call("allowances/grant", { asked }));
  }

  await call("bookings/book", { request });
  for (const id of allowances) await call("allowances/withdraw", { id });
  const next = { request: { ...request, station_id: rungs[1][0] } };
  assert.match((await post("bookings/book", next)).text, /has 0 sensors connected/);
  await call("failures/report_repaired", { id: failures[1] });
  await call("bookings/book", next);
}

await withServer(async () => {
  const { volcanoes, rungs } = await listNetwork();

  // A cut near the top of the ladder would leave every volcano enough, so those rungs aren't raced.
  for (let i = 0; i < 30; i++) await race(rungs[i], 2 + i * 5);
  for (let i = 0; i < 10; i++) {
    await raceChanges([rungs[40 + i][0], rungs[50 + i][0]], rungs[30 + i], 2 + i * 5);
  }

  await workAroundFailures(volcanoes, rungs);
  console.log(`200 stations, 400 sensors, 40 races and 33 allowances took ${Date.now() - start} ms.`);
});
