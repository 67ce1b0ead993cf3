#!/usr/bin/env node
// Copy result says whether the browser copied it.
import { withTab } from "./chromium.mjs";
import { flightToOneIsland, loaded } from "./saves.mjs";

const lastLoad = loaded({
  islandsServed: 3,
  left: ["Leviathan", "Loretta", "Lola"],
  right: ["Ludwig", "Lottie", "Lenny", "Leo"],
});

const notices = {
  granted: "Copied, and ready to send to a friend.",
  denied: "This browser wouldn't copy it.",
};

await withTab(async (tab) => {
  await tab.setScreen(1366, 768, 16, false);
  for (const [setting, notice] of Object.entries(notices)) {
    await tab.open([...lastLoad, ...flightToOneIsland]);
    await tab.setClipboardPermission(setting);
    await tab.press("Copy result");
    await tab.waitUntil(notice, (notice) => document.body.textContent.includes(notice), notice);
    const shown = await tab.ask(() => document.body.textContent);
    const said = Object.values(notices).filter((one) => shown.includes(one));
    tab.check(said.length === 1, `with copying ${setting}, the page says: ${said.join(" ")}`);
  }
});
