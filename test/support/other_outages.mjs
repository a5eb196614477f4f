// The same outage on a network of another shape, whose links are drawn from a seed.
import { playOutage } from "./outage.mjs";

const [shape, seed] = process.argv.slice(2);
let state = Number(seed);
function below(limit) {
  state = (state * 48_271) % 2_147_483_647;
  return state % limit;
}

// Each station reaches up to three of the twelve before it, so every chain ends at S0.
const links = Array.from({ length: 200 }, () => new Set());
for (let i = 1; i < links.length; i++) {
  for (let tries = 0; tries < 3; tries++) {
    const next = i - 1 - below(Math.min(i, 12));
    links[i].add(next);
    if (shape === "two-way" || (shape === "mixed" && below(3) === 0)) links[next].add(i);
  }
}

console.log(`A ${shape} network, from seed ${seed}:`);
await playOutage((i) => [...links[i]]);
