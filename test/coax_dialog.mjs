#!/usr/bin/env node
// On any screen, the coax dialog opens with someone to pick, everyone aboard can be seen and picked,
// and each one's price shows together with the button that pays it.
import { withTab } from "./chromium.mjs";
import { eightToNothing, loaded } from "./saves.mjs";

// Leviathan has the longest name and price.
const tenAboard = loaded({
  left: ["Maximus", "Mimi", "Mo", "Milo", "Mabel", "Monty", "Marge", "Magnus"],
  right: ["Leviathan", "Colossa"],
});

// Some real screens, and then a sweep on each side of the sizes, in rem, where the layout changes.
const screens = [
  [568, 260, 16], [568, 320, 16], [320, 256, 16], [512, 260, 16], [667, 331, 20], [750, 342, 20],
  [812, 375, 24], [844, 390, 24], [320, 568, 20], [320, 568, 24], [375, 667, 20], [375, 667, 24],
];
for (const fontSize of [16, 24]) {
  for (const width of [20, 23, 29.9, 30, 39.9, 40]) {
    for (const height of [16, 20, 25.9, 26, 32]) {
      screens.push([Math.round(width * fontSize), Math.round(height * fontSize), fontSize]);
    }
  }
}

function firstRowIsInSight() {
  return isInSight(all("dialog label")[0]);
}

function pick(at) {
  const row = all("dialog label")[at];
  scrollIntoSight(row);
  const { x, y, width, height } = row.getBoundingClientRect();
  if (isInSight(row)) document.elementFromPoint(x + width / 2, y + height / 2).click();
  return row.querySelector("span").textContent;
}

function showsOffer(name) {
  return all(".price")[0]?.textContent.startsWith(`${name} wants `)
    && all(".offer p, dialog button").every(isInSight)
    && all("dialog, .talons, dialog label").every((box) => box.scrollWidth <= box.clientWidth);
}

await withTab(async (tab) => {
  await tab.open(tenAboard);
  for (const isTouch of [true, false]) {
    for (const screen of screens) {
      await tab.setScreen(...screen, isTouch);
      await tab.press("Coax");
      tab.check(await tab.ask(firstRowIsInSight), "it opens without a whole row in sight");
      for (let at = 0; at < 10; at++) {
        const name = await tab.ask(pick, at);
        tab.check(await tab.ask(showsOffer, name), `${name} can't be picked, with the price in sight`);
      }
      await tab.press("Cancel");
    }
  }

  // The page tests pay for Mimi on the short screens that have the usual type.
  await tab.setScreen(844, 390, 24, true);
  await tab.open(eightToNothing);
  await tab.press("Coax");
  tab.check(await tab.ask(firstRowIsInSight), "Maximus isn't in sight");
  tab.check(await tab.ask(showsOffer, await tab.ask(pick, 1)), "Mimi's price isn't in sight");
  await tab.press("Pay and coax");
  const figures = await tab.ask(() => all(".tag, .pouch").map((one) => one.textContent).join());
  tab.check(figures === "1,6 t,2 t", `paying for Mimi left ${figures}`);
});
