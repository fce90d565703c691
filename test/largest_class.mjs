#!/usr/bin/env node
// Takes a class of 100, with the longest names, from its class list to published teams on the built
// server. It's then given the most pairs, and projects that start from its teams. All that has to
// outlast a kill. Then a student is removed, and two projects start over.
import assert from "node:assert/strict";
import { spawn } from "node:child_process";
import { once } from "node:events";
import { setTimeout as sleep } from "node:timers/promises";

const { PROGRAM, URL: site } = process.env;
const admin = { email: "admin@example.com", password: "a-long-password" };
let server;
let cookie = "";

async function start() {
  const env = { ...process.env, ADMIN_EMAIL: admin.email, ADMIN_PASSWORD: admin.password };
  server = spawn(PROGRAM, { env, stdio: "ignore", timeout: 120_000 });
  for (let tries = 0; tries < 300; tries++) {
    if (await fetch(`${site}/healthz`).then((reply) => reply.ok, () => false)) return;
    await sleep(100);
  }
  assert.fail("The server didn't start.");
}

async function kill() {
  if (server.kill("SIGKILL")) await once(server, "exit");
}

async function call(name, args) {
  const reply = await fetch(`${site}/_calls/${name}`, {
    method: "POST",
    headers: { "content-type": "application/json", "idempotency-key": crypto.randomUUID(), origin: site, cookie },
    body: JSON.stringify(args),
  });
  const text = await reply.text();
  assert.ok(reply.ok, `${name}: ${text}`);
  cookie ||= reply.headers.getSetCookie().map((line) => line.split(";")[0]).join("; ");
  return text && JSON.parse(text);
}

try {
  await start();
  await call("account/sign_in", admin);
  const class_id = await call("classes/create", { name: "Year 8" });
  const names = Array.from({ length: 100 }, (_, i) => `${i}`.padStart(100, "é"));
  await call("roster/add", { class_id, names: names.join("\n") });
  const id = await call("projects/create", { class_id, title: "Bridges", team_size: 4 });

  const students = (await call("roster/list", { class_id })).map((student) => student.id);
  for (const [i, student_id] of students.entries()) {
    const now = [1, 2, 3].map((step) => students[(i + step) % 100]);
    await call("choices/save_for", { project_id: id, student_id, change: { was: [], now } });
    await call("teams/place", { id, student_id, team: Math.floor(i / 4) });
  }

  // Each student named the next three, so the last in each team is stranded.
  const { plan } = await call("teams/board", { id });
  const stranded = students.filter((_, i) => i % 4 === 3);
  await call("teams/publish", { id, seen: { plan, stranded } });

  // Each is kept apart from the next two.
  for (const [i, one] of students.entries()) {
    for (const step of [1, 2]) {
      const clashes = await call("pairs/add", { class_id, one, other: students[(i + step) % 100] });
      assert.deepEqual(clashes, (i % 4) + step < 4 ? [{ project_id: id, title: "Bridges", is_published: true }] : []);
    }
  }
  await assert.rejects(call("pairs/add", { class_id, one: students[0], other: students[50] }), /up to 200 pairs/);

  // The longest refusal names all 200.
  const maps = await call("projects/create", { class_id, title: "Maps", team_size: 4 });
  const empty = (await call("teams/board", { id: maps })).plan;
  const one_team = { sizes: [100], placed: Object.fromEntries(students.map((student) => [student, 0])) };
  await assert.rejects(
    call("teams/rearrange", { id: maps, seen: empty, plan: one_team }),
    (refusal) => refusal.message.split("; ").length === 200,
  );
  for (const [i, student_id] of students.entries()) await call("teams/place", { id: maps, student_id, team: i % 25 });
  await call("teams/publish", { id: maps, seen: { plan: (await call("teams/board", { id: maps })).plan, stranded: [] } });

  const from_maps = await call("projects/create_from", { class_id, earlier_id: maps, title: "Rivers" });
  const from_bridges = await call("projects/create_from", { class_id, earlier_id: id, title: "Towers" });

  await kill();
  await start();
  const board = await call("teams/board", { id });
  assert.equal(board.stage, "published");
  assert.deepEqual(board.plan, plan);

  // No pair shares a team in Maps. In Bridges, only the first and last of each team aren't a pair.
  const plan_of = async (id) => (await call("teams/board", { id })).plan;
  assert.deepEqual(await plan_of(from_maps), await plan_of(maps));
  const staying = students.filter((_, i) => i % 4 === 0 || i % 4 === 3);
  const placed = Object.fromEntries(staying.map((student) => [student, plan.placed[student]]));
  assert.deepEqual(await plan_of(from_bridges), { sizes: plan.sizes, placed });

  // The third in each team has only the fourth.
  const seen = (await call("roster/list", { class_id }))[3];
  const { losses } = await call("roster/removal_warning", { class_id, id: seen.id });
  assert.deepEqual(losses, [{ project_id: id, title: "Bridges", student_ids: [students[2]] }]);
  await call("roster/remove", { class_id, seen, warned: losses });
  assert.equal((await call("teams/board", { id })).students.length, 99);
  assert.equal((await call("pairs/list", { class_id })).length, 196);

  // Pairs share teams in Bridges, so only Rivers can start over with an undo.
  const start_over = async (id, needs_undo) => {
    const seen = await plan_of(id);
    return call("teams/rearrange", { id, seen, plan: { sizes: seen.sizes, placed: {} }, needs_undo });
  };
  assert.equal(await start_over(from_maps, true), true);
  await call("teams/unpublish", { id });
  await assert.rejects(start_over(id, true), /couldn't be undone/);
  assert.equal(await start_over(id, false), false);
} finally {
  await kill();
}
