#!/usr/bin/env node
// From 320 pixels wide, with type of up to 24 pixels, each button is whole and nothing scrolls
// sideways, at any stage of a game and in any dialog.
import { withTab } from "./chromium.mjs";
import { eightToNothing, loaded } from "./saves.mjs";

const poorOrder = loaded({ left: ["Magnus", "Cecil"], right: ["Fortuna", "Lu"] });
const choosing = loaded({
  islandsServed: 1,
  left: ["Colossa", "Fortuna", "Leviathan"],
  right: ["Cedric", "Fergus"],
  drawn: "Ludwig",
});
const balanced = loaded({
  islandsServed: 2,
  left: ["Fortuna", "Fergus"],
  right: ["Freda", "Felix", "Flora"],
});

// Each stage has its moves, and the buttons that open a dialog from it.
const stages = {
  "the start": [[], ["How to play"]],
  "a warning": [eightToNothing, ["Take off", "New game"]],
  "a poor order": [poorOrder, ["Take off", "Coax"]],
  "a choice": [choosing, []],
  "a balanced load": [balanced, []],
  "the end": [loaded({ islandsServed: 4 }), []],
};

const screens = [];
for (const fontSize of [16, 17, 18, 20, 24]) {
  for (const size of [[320, 568], [375, 667], [430, 932], [480, 800], [568, 260], [844, 390], [1366, 768]]) {
    screens.push([...size, fontSize, true]);
  }
  screens.push([320, 256, fontSize, false], [320, 568, fontSize, false], [960, 700, fontSize, false]);
}

// The names of the buttons that can't be scrolled wholly into sight, or whose words spill out.
function brokenButtons() {
  return all(all("dialog").length > 0 ? "dialog button" : "button").filter((button) => {
    if (!button.checkVisibility()) return false;
    scrollIntoSight(button);
    const spills = button.scrollWidth > button.clientWidth || button.scrollHeight > button.clientHeight;
    return spills || !isInSight(button);
  }).map(nameOf);
}

function tooWide() {
  return all("html, dialog, header, section, li, label, .talons, .leg, .token")
    .filter((box) => box.scrollWidth > box.clientWidth)
    .map((box) => box.className || box.localName);
}

async function checkFit(tab, place) {
  const broken = await tab.ask(brokenButtons);
  tab.check(broken.length === 0, `at ${place}, these buttons aren't whole: ${broken.join(", ")}`);
  const wide = [...new Set(await tab.ask(tooWide))];
  tab.check(wide.length === 0, `at ${place}, something spills out of: ${wide.join(", ")}`);
}

await withTab(async (tab) => {
  for (const [stage, [moves, openers]] of Object.entries(stages)) {
    await tab.open(moves);
    for (const screen of screens) {
      await tab.setScreen(...screen);
      await checkFit(tab, stage);
      for (const opener of openers) {
        await tab.press(opener);
        await tab.waitFor("dialog");
        await checkFit(tab, `${stage}, after ${opener}`);
        await tab.ask(() => all("dialog")[0].requestClose());
      }
    }
  }
});
