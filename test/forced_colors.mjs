#!/usr/bin/env node
// Looks at the page's pixels with forced colors on, as a high-contrast theme has them.
import { openTab } from "./support/chromium.mjs";
import { joined, respond, startServer, until } from "./support/server.mjs";

setTimeout(() => { throw new Error("this has taken five minutes, so something is stuck"); }, 300_000);

const failures = [];

function expect(what, actual, expected) {
  const [got, wanted] = [JSON.stringify(actual), JSON.stringify(expected)];
  if (got !== wanted) failures.push(`${what}: got ${got}, and not ${wanted}`);
}

const standsOut = (color, other) => color.some((channel, i) => Math.abs(channel - other[i]) > 100);

const tab = await openTab();
const pageColor = async () => (await tab.pixels({ x: 2, y: 200, width: 1, height: 1 }))[0][0];

// Names the buttons that are filled in, and whose words can still be read.
async function chosenLooking() {
  const [page, names] = [await pageColor(), []];
  for (const button of await tab.find(".options label")) {
    const rows = await tab.pixels(button);
    const middle = rows.slice(rows.length / 2 - 4, rows.length / 2 + 4).flatMap(row => row.slice(4, -4));
    const filled = middle.filter(color => standsOut(color, page)).length / middle.length;
    const hasWords = middle.some(color => standsOut(color, middle[0]));
    if (standsOut(middle[0], page) && filled > 0.65 && hasWords) names.push(button.text);
  }
  return names;
}

// How much of a bar is filled, to the nearest thirtieth. It's null if the rest of the bar can't be
// seen. Hatching has gaps too, so the filled part ends at the first wide one.
async function thirtiethsFilled(selector) {
  const [page, [bar]] = [await pageColor(), await tab.find(selector)];
  const rows = await tab.pixels({ ...bar, y: bar.y - 1, height: bar.height + 2 });
  if (!rows.some(row => standsOut(row.at(-20), page))) return null;
  const middle = rows[rows.length >> 1].map(color => (standsOut(color, page) ? "#" : " ")).join("");
  return Math.round((30 * middle.indexOf(" ".repeat(8))) / middle.length);
}

async function inEachTheme(name, look) {
  await tab.click("h1", "");  // This takes the focus and the pointer away.
  for (const scheme of ["light", "dark"]) {
    await tab.setTheme(scheme, true);
    await tab.savePicture(`${name}-${scheme}`);
    await look(`${name}, ${scheme}`);
  }
}

await startServer();
const people = await Promise.all(["Ann", "Bo", "Cy", "Di", "Ed", "Flo"].map(joined));
const [ann, bo, ...others] = people;
const team_id = await ann.call("teams/start", { name: "Payments" });
const { invite_code: code } = await ann.call("roster/list", { team_id });
for (const person of people) await person.call("roster/join", { code });
const round_id = await ann.call("rounds/start", { team_id, title: "Spring review" });
await ann.call("nominations/add", { round_id, habit: { title: "Standup" } });
const { stage, people_ids } = await ann.call("rounds/one", { round_id });
await ann.call("rounds/open", { round_id, seen: { nominated: stage.nominating.map(it => it.nominated), people_ids } });

await respond(ann, round_id, [{ choice: "keep", guess: 4 }]);
await respond(others[0], round_id, [{ choice: "drop", guess: 4 }]);
await tab.visit(bo, `/rounds/${round_id}`);
for (const answer of ["Drop it", "3"]) await tab.click(".options label", answer);
await inEachTheme("form", async where => {
  expect(`${where}: chosen`, await chosenLooking(), ["Drop it", "3"]);
  expect(`${where}: turnout`, await thirtiethsFilled("progress"), 10);
});

await tab.click("button", "Send my answers");
await until("Bo's response", async () => (await tab.find(".thanks")).length > 0);
for (const person of others.slice(1, 3)) await respond(person, round_id, [{ choice: "drop", guess: 4 }]);
await ann.call("closing/close", { round_id });
await tab.visit(ann, `/rounds/${round_id}`);

// The server draws a screen first, and its buttons do nothing until the page's script has started.
await until("the decision's form", async () => {
  if ((await tab.find(".options")).length > 0) return true;
  await tab.run(() => document.querySelector(".decision > button")?.click());
});
await tab.click(".options label", "Pause it");
await inEachTheme("results", async where => {
  expect(`${where}: chosen`, await chosenLooking(), ["Pause it"]);
  expect(`${where}: would keep it`, await thirtiethsFilled(".real .track"), 6);
  expect(`${where}: middle guess`, await thirtiethsFilled(".imagined .track"), 24);
});

for (const failure of failures) console.error(failure);
process.exit(failures.length > 0 ? 1 : 0);
