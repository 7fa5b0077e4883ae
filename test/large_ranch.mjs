#!/usr/bin/env node
// Starts the built server, and checks and times searches among many sets of 500 loaner rings,
// without shims and with 100. Then it floods a telescope with picks, and reads its rings' histories.
import assert from "node:assert/strict";
import { spawn } from "node:child_process";
import { once } from "node:events";
import { setTimeout as sleep } from "node:timers/promises";

const origin = `http://127.0.0.1:${process.env.PORT}`;
const login = { email: "admin@example.com", password: "a long test password" };
let cookie = "";

function post(name, body) {
  return fetch(`${origin}/_calls/${name}`, {
    method: "POST",
    headers: { "content-type": "application/json", origin, cookie },
    body: JSON.stringify(body),
  });
}

async function call(name, body) {
  const reply = await post(name, body);
  const text = await reply.text();
  assert.equal(reply.status, 200, `${name}: ${text}`);
  cookie ||= reply.headers.getSetCookie().map((line) => line.split(";")[0]).join("; ");
  return JSON.parse(text);
}

async function untilHealthy() {
  for (let tries = 0; tries < 300; tries++) {
    if ((await fetch(`${origin}/healthz`).catch(() => null))?.ok) return;
    await sleep(100);
  }
  assert.fail("the server didn't start");
}

// There are about sixty lengths of spacer in each of two sizes, and every tenth ring is an adapter.
function loaner(i) {
  const size = i < 250 ? "m48" : "m42";
  const [from, to] = i % 10 === 0 ? ["m48", "m42"] : [size, size];
  return {
    name: `Ring ${i}`,
    length: 0.5 + (i % 61) / 2,
    end_a: { size: from, gender: "female" },
    end_b: { size: to, gender: "male" },
  };
}

const hundredths = (millimeters) => Math.round(millimeters * 100);

// Calls that arrive together share a write to the disk.
async function inBatches(items, send) {
  for (let i = 0; i < items.length; i += 50) await Promise.all(items.slice(i, i + 50).map(send));
}

async function replaceLoaners(rings) {
  await inBatches(await call("drawers/loaners", {}), ({ tag, ring }) =>
    call("drawers/remove", { owner: "ranch", number: tag.number, seen: ring }),
  );
  await inBatches(rings, (ring) => call("drawers/add", { owner: "ranch", ring }));
}

const usualEnds = { telescope: { size: "m48", gender: "male" }, camera: { size: "m42", gender: "female" } };

function search(id, distance, tolerance, preference, ends = usualEnds) {
  const need = { ...ends, distance, tolerance };
  return timed("finder/propose", { id, need, preference }, need);
}

async function timed(name, query, need) {
  const [{ distance, tolerance }, { preference }] = [need, query];
  const started = performance.now();
  const found = await call(name, query);
  const taken = Math.round(performance.now() - started);
  console.log(`${distance} ± ${tolerance}, ${preference}: ${taken} ms`);
  assert.ok(taken < 2_000, `${taken} ms for ${JSON.stringify(need)}, ${preference}`);
  for (const { pieces } of found.stacks) {
    const length = pieces.reduce((sum, piece) => sum + hundredths(piece.ring.length), 0);
    assert.ok(Math.abs(length - hundredths(distance)) <= hundredths(tolerance));
  }
  return found;
}

// The draws are the same on every run.
let seed = 1;
const below = (limit) => (seed = (seed * 48_271) % 2_147_483_647) % limit;
const oneOf = (choices) => choices[below(choices.length)];
const drawThread = (sizes) => ({ size: oneOf(sizes), gender: oneOf(["male", "female"]) });

// Lengths that are all multiples of `step` hundredths can't make most distances exactly.
function drawRing(sizes, step, spacersInTen) {
  const end_a = drawThread(sizes);
  const mate = { ...end_a, gender: end_a.gender === "male" ? "female" : "male" };
  const end_b = below(10) < spacersInTen ? mate : drawThread(sizes);
  return { name: "Ring", length: (below(4_000 / step) * step) / 100, end_a, end_b };
}

function shim(size, thickness) {
  const [end_a, end_b] = [{ size, gender: "female" }, { size, gender: "male" }];
  return { name: "Shim", length: thickness / 100, end_a, end_b, is_shim: true };
}

const drawShim = (sizes, step) => shim(oneOf(sizes), 5 + below(96 / step | 0) * step);

// Some of the needs have a size that no ring has.
async function searchDrawnRanches(id, shimCount) {
  for (const sizes of [["m48"], ["m48", "m42"], ["m48", "m42", "m54", "m68"]]) {
    for (const [step, spacersInTen] of [[1, 0], [1, 9], [5, 5], [5, 10]]) {
      await replaceLoaners([
        ...Array.from({ length: 500 }, () => drawRing(sizes, step, spacersInTen)),
        ...Array.from({ length: shimCount }, () => drawShim(sizes, step)),
      ]);
      for (const preference of ["fewest_pieces", "fewest_loaners", "closest"]) {
        for (const tolerance of [0, 0.5, 10]) {
          const ends = { telescope: drawThread(sizes), camera: drawThread([...sizes, ...sizes, "m92"]) };
          await search(id, below(16_000) / 100, tolerance, preference, ends);
        }
      }
    }
  }
}

// Every ring fits every other, and hardly any two shims are identical.
async function searchOneThread(owner) {
  const id = await call("telescopes/add", { owner, nameplate: { name: "RedCat", pier: "2" } });
  const ends = { telescope: { size: "m42", gender: "male" }, camera: usualEnds.camera };
  const spacer = (length) => ({ name: "Ring", length: length / 100, end_a: ends.camera, end_b: ends.telescope });
  await replaceLoaners([
    ...Array.from({ length: 500 }, (_, i) => spacer(2_000 + i)),
    ...Array.from({ length: 100 }, (_, i) => shim("m42", 5 + (i % 96))),
  ]);

  // Any chain that begins with her longer ring would do best to end with it too.
  for (const length of [2_600, 1_900]) await call("drawers/add", { owner, ring: spacer(length) });
  for (const preference of ["fewest_pieces", "fewest_loaners", "closest"]) {
    assert.equal((await search(id, 99, 10, preference, ends)).stacks.length, 8);
  }

  // Only the largest kind of stack is this long.
  const [stack] = (await search(id, 103.8, 0, "closest", ends)).stacks;
  assert.equal(stack.pieces.length, 7);
  await call("picks/pick", { id, replaced: null, stack, note: "🔭".repeat(500) });
  const seen = (await call("telescopes/one", { id })).pick;
  for (const deed of ["start", "fit"]) await call(`fittings/${deed}`, { id, seen });

  const rings = ({ pieces }) => pieces.filter((piece) => !piece.ring.is_shim);
  for (const preference of ["fewest_pieces", "fewest_loaners", "closest"]) {
    const need = { distance: 103.5, tolerance: 10 };
    const { stacks } = await timed("finder/propose_shims", { id, ...need, preference }, need);
    assert.deepEqual(stacks.map(rings), Array(8).fill(rings(stack)));
  }
}

// Each pick has four rings and the longest note, and is withdrawn if it's taken.
async function floodWithPicks(id) {
  const [stack] = (await search(id, 110, 0.5, "fewest_pieces")).stacks;
  assert.equal(stack.pieces.length, 4);
  const pick = { id, replaced: null, stack, note: "🔭".repeat(500) };
  let [taken, limited] = [0, 0];
  for (let round = 0; round < 60; round++) {
    const replies = await Promise.all(Array.from({ length: 50 }, () => post("picks/pick", pick)));
    const texts = await Promise.all(replies.map((reply) => reply.text()));
    taken += replies.filter((reply) => reply.ok).length;
    limited += texts.filter((text) => text.includes("You can pick again")).length;
    const seen = (await call("telescopes/one", { id })).pick;
    if (seen) await call("picks/withdraw", { id, seen });
  }

  // The 49 that lose the race for the twentieth place are over the limit too.
  assert.deepEqual([taken, limited], [20, 49 + 40 * 50]);
  const events = await call("history/recent", { id });
  assert.equal(events.length, 40);

  for (const { tag } of stack.pieces) {
    const { lines } = await call("history/of_ring", { owner: "ranch", number: tag.number });
    assert.deepEqual(lines.map((line) => line.event), events.slice(0, 20));
  }
}

const env = { ...process.env, ADMIN_EMAIL: login.email, ADMIN_PASSWORD: login.password };
const server = spawn(process.env.PROGRAM, { env, stdio: "ignore", timeout: 180_000 });
const exited = once(server, "exit");
try {
  await untilHealthy();
  await call("account/sign_in", login);
  const [admin] = await call("people/list", {});
  const id = await call("telescopes/add", { owner: admin.id, nameplate: { name: "Esprit", pier: "1" } });
  const loaners = Array.from({ length: 500 }, (_, i) => loaner(i));
  await replaceLoaners(loaners);

  // No stack is exact at these distances, so the search can't stop early.
  for (const preference of ["fewest_pieces", "fewest_loaners", "closest"]) {
    assert.equal((await search(id, 77.77, 10, preference)).stacks.length, 8);
  }
  assert.deepEqual(await search(id, 55.1, 0, "closest"), { stacks: [], nearest_miss: -0.1 });

  for (const shimCount of [0, 100]) await searchDrawnRanches(id, shimCount);

  // Each ring has been measured to a hundredth, and she has chosen the wrong gender for her camera.
  await replaceLoaners(loaners.map((ring, i) => ({ ...ring, length: (50 + ((i * 1_009) % 2_950)) / 100 })));
  const mistaken = { ...usualEnds, camera: { size: "m42", gender: "male" } };
  assert.deepEqual((await search(id, 55, 0.5, "fewest_pieces", mistaken)).stacks, []);

  await floodWithPicks(id);
  await searchOneThread(admin.id);
} finally {
  server.kill();
  await exited;
}
