#!/usr/bin/env node
// A second press of Hint, while the first one's search has the page busy.
import { equal } from "node:assert/strict";
import { finish, sleep, test } from "./support/chromium.mjs";

const ways = {
  click: (tab, button) => tab.click(button),
  tap: (tab, button) => tab.tap(button),
  key: (tab) => tab.key("h"),
};

for (const [way, press] of Object.entries(ways)) {
  for (const [runs, gap] of [[0, 150], [1, 400]]) {
    await test(`after ${runs} runs, a second ${way} ${gap} ms later only shows the hint`, async (open) => {
      const tab = await open(12);
      if (runs) await tab.send("38,3");
      const button = await tab.button("Hint");

      // This keeps the search going past the second press, even on a quick machine.
      await tab.call("Emulation.setCPUThrottlingRate", { rate: 3 });
      const first = press(tab, button);
      await sleep(gap);
      await Promise.all([first, press(tab, button)]);
      await tab.until(`document.querySelector(".controls [aria-busy=true]") == null`);
      await tab.call("Emulation.setCPUThrottlingRate", { rate: 1 });
      await sleep(1000);
      equal(await tab.text("#runs, .controls button:nth-child(5)"), `${runs}|Play it`);

      await press(tab, button);
      await tab.until(`runs.textContent == ${runs + 1}`);
    });
  }
}

await finish();
