// The network is a grid in rows of 20, linked both ways.
import assert from "node:assert/strict";
import { playOutage } from "./outage.mjs";

const outage = await playOutage((i) => {
  const beside = [i - 1, i + 1].filter((it) => Math.floor(it / 20) === Math.floor(i / 20));
  return [...beside, i - 20, i + 20].filter((it) => 0 <= it && it < 200);
});

// Each booked station blocks its own sensors.
assert.equal(outage.confirmed, 396);
assert(outage.flagged.every((link) => link.endsWith(" Unsafe")));
assert(outage.causes.length === 400 && outage.causes.every((it) => it.endsWith(" · S0 has failed")));
assert.match(outage.refusal, /With or without this downtime, V0 has 0 sensors connected on .*, and needs 2\./);

// The preview has a heading, 875 runs of days on which a volcano is short, and a last line.
assert.equal(outage.preview.length, 877);
assert.equal(outage.preview.at(-1), "No sensor goes silent because of it.");
