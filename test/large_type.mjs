#!/usr/bin/env node
// With large type on a narrow screen, each button is whole, and nothing scrolls sideways.
import { hang, withTab } from "./chromium.mjs";

const maximusAndMimi = hang("left", [7, 1]);

// The names of the buttons that can't be scrolled wholly into sight, or whose words spill out.
function brokenButtons() {
  return all("button").filter((button) => {
    if (!button.checkVisibility()) return false;
    scrollIntoSight(button);
    const spills = button.scrollWidth > button.clientWidth || button.scrollHeight > button.clientHeight;
    return spills || !isInSight(button);
  }).map(nameOf);
}

function tooWide() {
  return all("html").filter((box) => box.scrollWidth > box.clientWidth).map((box) => box.localName);
}

async function checkFit(tab) {
  const broken = await tab.ask(brokenButtons);
  tab.check(broken.length === 0, `these buttons aren't whole: ${broken.join(", ")}`);
  const wide = await tab.ask(tooWide);
  tab.check(wide.length === 0, `these hold something wider than themselves: ${wide.join(", ")}`);
}

await withTab(async (tab) => {
  await tab.open(maximusAndMimi);
  for (const [width, height] of [[375, 667], [320, 568]]) {
    for (const fontSize of [20, 24]) {
      await tab.setScreen(width, height, fontSize, true);
      await checkFit(tab);
    }
  }
});
