// Starts the built server, and calls it as the page would.
import { spawn } from "node:child_process";
import { setTimeout as sleep } from "node:timers/promises";

export const site = process.env.URL;

// Returns the first thing that `look` finds.
export async function until(what, look) {
  for (let tries = 0; tries < 600; tries++) {
    const found = await look();
    if (found) return found;
    await sleep(50);
  }
  throw new Error(`gave up waiting for ${what}`);
}

let log = "";

export async function startServer() {
  const server = spawn(process.env.PROGRAM, { env: { ...process.env, SMTP: "log" } });
  process.on("exit", () => server.kill());
  for (const stream of [server.stdout, server.stderr]) stream.on("data", text => (log += text));
  await until("the server", () => /^ready /m.test(log));
}

async function post(path, body, cookie = "") {
  const headers = { "content-type": "application/json", origin: site, cookie };
  const reply = await fetch(`${site}/_calls/${path}`, { method: "POST", headers, body: JSON.stringify(body) });
  if (!reply.ok) throw new Error(`${path}: ${reply.status} ${await reply.text()}`);
  return reply;
}

function client(reply) {
  const cookies = reply.headers.getSetCookie().map(line => line.split(";")[0]);
  return { cookies, call: async (path, body) => (await post(path, body, cookies.join("; "))).json() };
}

export async function joined(name) {
  const details = { name, email: `${name.toLowerCase()}@example.com`, password: "a-password" };
  await post("account/join", details);
  const mailed = new RegExp(`to "${details.email}".*\\n.*mail: +(\\S+)\\n`);
  const [, code] = await until(`${name}'s code`, () => log.match(mailed));
  return client(await post("account/join", { ...details, code }));
}

// Sends someone's first response, which has a choice and a guess for each habit.
export function respond(person, round_id, lines) {
  const sheet = { was: { lines: lines.map(() => ({})) }, now: { lines } };
  return person.call("answers/submit", { round_id, sheet });
}
