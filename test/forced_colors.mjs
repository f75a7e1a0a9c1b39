#!/usr/bin/env node
// Looks at the page's pixels with forced colors on, as a high-contrast theme has them.
import { openTab } from "./support/chromium.mjs";
import { joined, respond, startServer, until } from "./support/server.mjs";

setTimeout(() => { throw new Error("this has taken five minutes, so something is stuck"); }, 300_000);

const failures = [];

function expect(what, actual, expected) {
  const [got, wanted] = [JSON.stringify(actual), JSON.stringify(expected)];
  if (got !== wanted) failures.push(`${what}: got ${got}, and not ${wanted}`);
}

const standsOut = (color, other) => color.some((channel, i) => Math.abs(channel - other[i]) > 100);

const tab = await openTab();
const pageColor = async () => (await tab.pixels({ x: 2, y: 200, width: 1, height: 1 }))[0][0];

// The colors of a band across the middle of a box, inside its border.
async function bandAcross(box) {
  const rows = await tab.pixels(box);
  return rows.slice(rows.length / 2 - 4, rows.length / 2 + 4).flatMap(row => row.slice(4, -4));
}

// Names the buttons that are filled in, behind their words too.
async function chosenLooking() {
  const [page, names] = [await pageColor(), []];
  for (const button of await tab.find(".options label")) {
    const band = await bandAcross(button);
    if (band.filter(color => standsOut(color, page)).length > 0.65 * band.length) names.push(button.text);
  }
  return names;
}

// Names whatever is marked as chosen or current, but has words that don't stand out.
async function unreadable() {
  const names = [];
  for (const box of await tab.find("label:has(:checked), [aria-current]")) {
    if (box.width < 1) continue;
    const band = await bandAcross(box);
    if (!band.some(color => standsOut(color, band[0]))) names.push(box.text);
  }
  return names;
}

// How much of a bar is filled, to the nearest thirtieth. It's null if the rest of the bar can't be
// seen. Hatching has gaps too, so the filled part ends at the first wide one.
async function thirtiethsFilled(selector) {
  const [page, [bar]] = [await pageColor(), await tab.find(selector)];
  const rows = await tab.pixels({ ...bar, y: bar.y - 1, height: bar.height + 2 });
  if (!rows.some(row => standsOut(row.at(-20), page))) return null;
  const middle = rows[rows.length >> 1].map(color => (standsOut(color, page) ? "#" : " ")).join("");
  return Math.round((30 * middle.indexOf(" ".repeat(8))) / middle.length);
}

// Each has the elements that it's about, and an edit that returns a function to undo it.
const meaningfulEdits = [
  ["input[type=radio], input[type=checkbox]", element => {
    const checked = [...document.querySelectorAll("input:checked")];
    element.checked = !element.checked;
    return () => [element, ...checked].forEach(it => { it.checked = checked.includes(it); });
  }],
  ["[aria-current]", element => {
    const was = element.ariaCurrent;
    element.ariaCurrent = null;
    return () => { element.ariaCurrent = was; };
  }],
  ["main :is(div, span):empty, progress, meter", element => {
    element.style.visibility = "hidden";
    return () => { element.style.visibility = ""; };
  }],
];

// Names each choice, current item and wordless shape on the screen that makes a visible difference.
async function whatShows() {
  const shown = [];
  for (const [selector, edit] of meaningfulEdits) {
    for (const [i, box] of (await tab.find(selector)).entries()) {
      if (box.width < 1 || box.height < 1) continue;
      const name = await tab.run((selector, i) => {
        const element = (window.edited = document.querySelectorAll(selector)[i]);
        return `${element.localName} ${i} (${element.className || element.value || element.textContent})`;
      }, selector, i);
      const before = (await tab.pixels(box)).flat(2);
      await tab.run(`() => { window.undo = (${edit})(window.edited); }`);
      const after = (await tab.pixels(box)).flat(2);
      await tab.run(() => window.undo());
      if (after.some((channel, at) => Math.abs(channel - before[at]) > 8)) shown.push(name);
    }
  }
  return shown;
}

// On any screen, all that shows in the usual colors has to show in forced ones. `look` tests more.
async function inEachTheme(name, look = () => {}) {
  await tab.setTheme("light", false);
  const usual = await whatShows();
  for (const scheme of ["light", "dark"]) {
    await tab.setTheme(scheme, true);
    await tab.savePicture(`${name}-${scheme}`);
    const forced = await whatShows();
    expect(`${name}, ${scheme}: lost`, usual.filter(it => !forced.includes(it)), []);
    expect(`${name}, ${scheme}: unreadable`, await unreadable(), []);
    await look(`${name}, ${scheme}`);
  }
}

await startServer();
const people = await Promise.all(["Ann", "Bo", "Cy", "Di", "Ed", "Flo"].map(joined));
const [ann, bo, ...others] = people;
const team_id = await ann.call("teams/start", { name: "Payments" });
const { invite_code: code } = await ann.call("roster/list", { team_id });
for (const person of people) await person.call("roster/join", { code });
const round_id = await ann.call("rounds/start", { team_id, title: "Spring review" });
await ann.call("nominations/add", { round_id, habit: { title: "Standup" } });
await tab.visit(ann, `/rounds/${round_id}`);
await inEachTheme("nominating");

const { stage, people_ids } = await ann.call("rounds/one", { round_id });
await ann.call("rounds/open", { round_id, seen: { nominated: stage.nominating.map(it => it.nominated), people_ids } });

await respond(ann, round_id, [{ choice: "keep", guess: 4 }]);
await respond(others[0], round_id, [{ choice: "drop", guess: 4 }]);
await tab.visit(bo, `/rounds/${round_id}`);
for (const answer of ["Drop it", "3"]) await tab.click(".options label", answer);
await tab.click("h1", "");  // This takes the focus and the pointer away.
await inEachTheme("form", async where => {
  expect(`${where}: chosen`, await chosenLooking(), ["Drop it", "3"]);
  expect(`${where}: turnout`, await thirtiethsFilled("progress"), 10);
});

await tab.click("button", "Send my answers");
await until("Bo's response", async () => (await tab.find(".thanks")).length > 0);
for (const person of others.slice(1, 3)) await respond(person, round_id, [{ choice: "drop", guess: 4 }]);
await ann.call("closing/close", { round_id });
await tab.visit(ann, `/rounds/${round_id}`);
await tab.click("button", "Record a decision");
await tab.click(".options label", "Pause it");
await tab.click("h1", "");
await inEachTheme("results", async where => {
  expect(`${where}: chosen`, await chosenLooking(), ["Pause it"]);
  expect(`${where}: would keep it`, await thirtiethsFilled(".real .track"), 6);
  expect(`${where}: middle guess`, await thirtiethsFilled(".imagined .track"), 24);
});

await tab.click("button", "Save decision");
await until("the decision", async () => (await tab.find(".decided .badge")).length > 0);
const team = `/teams/${team_id}`;
for (const [name, path] of Object.entries({ home: "/", rounds: team, people: `${team}/people` })) {
  await tab.visit(ann, path);
  await inEachTheme(name);
}

await tab.visit(ann, `${team}/decisions`);
await tab.click("button", "Result");
await until("the filter", async () => (await tab.find("input[type=checkbox]")).some(box => box.width > 0));
await inEachTheme("decisions");

for (const failure of failures) console.error(failure);
process.exit(failures.length > 0 ? 1 : 0);
