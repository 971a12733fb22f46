// The garden has 200 beds, each with three crops a year for ten finished years.
import assert from "node:assert/strict";
import { spawn } from "node:child_process";
import { once } from "node:events";
import { mkdtempSync, rmSync } from "node:fs";
import { createServer } from "node:net";
import { tmpdir } from "node:os";
import { join } from "node:path";
import { setTimeout as sleep } from "node:timers/promises";

const bedCount = 200;
const yearCount = 10;
const rotation = [
  ["Tomatoes", "Peppers", "Basil"],
  ["Peas", "Clover", "Goji"],
  ["Kale", "Cabbage", "Dill"],
  ["Garlic", "Leeks", "Chard"],
  ["Squash", "Melons", "Sweet corn"],
];
const login = { email: "cora@example.com", password: "a-long-password-for-a-test" };

async function freePort() {
  const listener = createServer().listen(0, "127.0.0.1");
  await once(listener, "listening");
  const { port } = listener.address();
  await once(listener.close(), "close");
  return port;
}

// Returns a function that calls an export as the coordinator.
async function signIn(origin) {
  const isUp = () => fetch(`${origin}/healthz`).then((reply) => reply.ok, () => false);
  for (let tries = 0; tries < 300 && !(await isUp()); tries++) await sleep(100);

  const headers = { origin, "content-type": "application/json" };
  async function post(name, args) {
    const body = JSON.stringify(args);
    const reply = await fetch(`${origin}/_calls/${name}`, { method: "POST", headers, body });
    if (!reply.ok) assert.fail(`${name}: ${await reply.text()}`);
    return reply;
  }

  const cookies = (await post("account/sign_in", login)).headers.getSetCookie();
  headers.cookie = cookies.map((cookie) => cookie.split(";")[0]).join("; ");
  return async (name, args = {}) => (await post(name, args)).json();
}

async function addBed(call, number, thisYear) {
  const area = { left: (number % 20) * 4, top: Math.floor(number / 20) * 4, width: 3, depth: 3 };
  const bed_id = await call("beds/draw", { details: { name: `Bed ${number}`, note: "", area } });
  for (let yearsAgo = 1; yearsAgo <= yearCount; yearsAgo++) {
    const slot = { bed_id, year: thisYear - yearsAgo };
    const entry = { status: "thrived", note: "" };
    const crops = rotation[(number + yearsAgo) % rotation.length];
    await Promise.all(crops.map((crop) => call("plantings/add", { slot, crop, accepted: [], entry })));
  }
}

// In each bed, a crop with the longest note spoils a plan, and is then removed.
async function spoilAndFree(call, bedIds, thisYear) {
  const [{ id: gardener_id }] = await call("people/list");
  const [planned, grown] = [{ status: "planned", note: "" }, { status: "failed", note: "🐌".repeat(300) }];
  const accepted = [`You planned Lettuce here for ${thisYear + 1}.`];
  const ids = [];
  for (const bed_id of bedIds) {
    const slot = { bed_id, year: thisYear + 1 };
    await call("assignments/assign", { slot, gardener_id });
    await call("plantings/add", { slot, crop: "Lettuce", accepted: [], entry: planned });
    ids.push(await call("plantings/add", { slot: { bed_id, year: thisYear }, crop: "Lettuce", accepted, entry: grown }));
  }

  async function restingBeds() {
    const { plots } = await call("garden/map", { asked_year: thisYear + 2 });
    return plots.filter((plot) => plot.outlooks.some((it) => it.family === "daisies" && it.resting)).length;
  }

  assert.equal(await restingBeds(), 0);
  for (const id of ids) await call("plantings/remove", { seen: { id, entry: grown } });
  assert.equal(await restingBeds(), bedCount);
  const { corrections } = await call("history/of_bed", { id: bedIds[0] });
  assert.ok(corrections[0].summary.includes(grown.note));
}

// Each bed gets rhubarb that has stood since 1900. One has the longest report in every year, until
// the coordinator ends it in its first.
async function keepAndEnd(call, bedIds, thisYear) {
  const [planted, grown] = [{ status: "planted", note: "" }, { status: "thrived", note: "🐌".repeat(300) }];
  const stay = "until_cleared";
  const ids = [];
  for (const bed_id of bedIds) {
    ids.push(await call("plantings/add", { slot: { bed_id, year: 1900 }, crop: "Rhubarb", accepted: [], entry: planted, stay }));
  }

  const id = ids[0];
  for (let year = 1901; year <= thisYear; year++) await call("reports/change", { id, year, typed: { was: planted, now: grown } });

  const isRhubarb = (name) => name.startsWith("Rhubarb");
  const { plots } = await call("garden/map", { asked_year: thisYear });
  assert.ok(plots.every((plot) => plot.crops.some((crop) => isRhubarb(crop.name) && crop.since === 1900)));
  const logged = (await call("crop_log/list")).filter((row) => isRhubarb(row.crop));
  assert.equal(logged.length, bedCount * (thisYear - 1899));
  assert.equal((await call("choices/for_crop", { id })).length, thisYear + 5 - 1899);

  await call("stay_changes/change", { seen: { id, stay }, stay: { more_years: 0 }, accepted: [] });
  const { corrections } = await call("history/of_bed", { id: bedIds[0] });
  assert.equal(corrections[0].summary.split(grown.note).length - 1, thisYear - 1900);
}

// Each bed loses its right-hand column, which has to go on resting as the bed does.
async function splitAll(call, thisYear) {
  const [before, logged] = [await call("garden/map", { asked_year: thisYear }), await call("crop_log/list")];
  for (const { slot, area, name } of before.plots) {
    await call("beds/split", { seen: { id: slot.bed_id, area }, cut: "left_right", kept: 2, name: `${name} east` });
  }

  const { plots } = await call("garden/map", { asked_year: thisYear });
  const closedFamilies = (plot) => plot.outlooks.filter((it) => it.resting).map((it) => it.family);
  assert.equal(plots.length, bedCount * 2);
  for (const whole of before.plots) {
    const [first, second] = [whole.name, `${whole.name} east`].map((name) => plots.find((plot) => plot.name === name));
    assert.deepEqual(first, { ...whole, area: { ...whole.area, width: 2 } });
    assert.deepEqual(second.area, { ...whole.area, left: whole.area.left + 2, width: 1 });
    assert.deepEqual([second.crops, closedFamilies(second)], [[], closedFamilies(whole)]);
  }

  assert.deepEqual(await call("crop_log/list"), logged);
}

// Each second part has a plan, which a late record in the first part spoils.
async function recordLate(call, thisYear) {
  const [{ id: gardener_id }] = await call("people/list");
  const { plots } = await call("garden/map", { asked_year: thisYear });
  const [planned, grown] = [{ status: "planned", note: "" }, { status: "thrived", note: "" }];
  for (const first of plots.filter((plot) => !plot.name.endsWith("east"))) {
    const second = plots.find((plot) => plot.name === `${first.name} east`);
    await call("assignments/assign", { slot: second.slot, gardener_id });
    await call("plantings/add", { slot: second.slot, crop: "Endive", accepted: [], entry: planned });
    const accepted = [`You planned Endive in ${second.name} for ${thisYear}.`];
    await call("plantings/add", { slot: { ...first.slot, year: thisYear - 1 }, crop: "Lettuce", accepted, entry: grown });
  }

  assert.equal(await call("my_beds/blocked_plan_count"), bedCount);
}

async function fillAndRead(call) {
  const was = await call("garden_settings/current");
  const now = { ...was, extent: { width: 80, depth: 40 } };
  await call("garden_settings/change", { typed: { was, now } });
  const thisYear = (await call("garden/map", { asked_year: null })).this_year;
  await call("crops/add", { crop: "Goji", family: "daisies" });
  for (let number = 0; number < bedCount; number++) await addBed(call, number, thisYear);

  console.time("the map");
  const { plots } = await call("garden/map", { asked_year: thisYear });
  console.timeEnd("the map");

  // Nightshades come round once in five years and rest for three.
  const isResting = (outlook) => outlook.family === "nightshades" && outlook.resting;
  assert.equal(plots.filter((plot) => plot.outlooks.some(isResting)).length, (bedCount * 3) / 5);

  console.time("the history");
  assert.equal((await call("crop_log/list")).length, bedCount * yearCount * 3);
  console.timeEnd("the history");

  console.time("refiling a crop");
  await call("crops/remove", { crop: "Goji" });
  const listing = { crop: "Goji", family: "nightshades" };
  const accepted = await call("crops/refiling", listing);
  assert.deepEqual(accepted, { from: ["daisies"], bed_count: bedCount });
  await call("crops/add", { ...listing, accepted });
  console.timeEnd("refiling a crop");

  // Nightshades now take two years running.
  const refiled = await call("garden/map", { asked_year: thisYear });
  assert.equal(refiled.plots.filter((plot) => plot.outlooks.some(isResting)).length, (bedCount * 4) / 5);

  console.time("spoiling and freeing plans");
  await spoilAndFree(call, plots.map((plot) => plot.slot.bed_id), thisYear);
  console.timeEnd("spoiling and freeing plans");

  console.time("the longest stays");
  await keepAndEnd(call, plots.map((plot) => plot.slot.bed_id), thisYear);
  console.timeEnd("the longest stays");

  console.time("splitting every bed");
  await splitAll(call, thisYear);
  console.timeEnd("splitting every bed");

  console.time("late records in every split bed");
  await recordLate(call, thisYear);
  console.timeEnd("late records in every split bed");
}

const folder = mkdtempSync(join(tmpdir(), "large-garden-"));
const port = await freePort();
const server = spawn(process.argv[2], {
  env: { PORT: port, DATA: folder, ADMIN_EMAIL: login.email, ADMIN_PASSWORD: login.password },
  stdio: "ignore",
  timeout: 300_000,
});
const stopped = once(server, "exit");
try {
  await fillAndRead(await signIn(`http://127.0.0.1:${port}`));
} finally {
  server.kill();
  await stopped;
  rmSync(folder, { recursive: true });
}
