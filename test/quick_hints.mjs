#!/usr/bin/env node
// Presses that come while a hint is being found or drawn.
import { equal } from "node:assert/strict";
import { finish, sleep, test } from "./support/chromium.mjs";

const shown = "#runs, .controls button:nth-child(5)";

const ways = {
  click: (tab, button) => tab.click(button),
  tap: (tab, button) => tab.tap(button),
  key: (tab) => tab.key("h"),
};

for (const [way, press] of Object.entries(ways)) {
  for (const [runs, gap] of [[0, 150], [1, 400]]) {
    await test(`after ${runs} runs, a second ${way} ${gap} ms later only shows the hint`, async (open) => {
      const tab = await open(12);
      if (runs) await tab.send("38,3");
      const button = await tab.button("Hint");

      // This keeps the search going past the second press, even on a quick machine.
      await tab.call("Emulation.setCPUThrottlingRate", { rate: 3 });
      const first = press(tab, button);
      await sleep(gap);
      await Promise.all([first, press(tab, button)]);
      await tab.until(`runs.textContent != ${runs} || document.body.textContent.includes("Play it")`);
      await tab.call("Emulation.setCPUThrottlingRate", { rate: 1 });
      await sleep(1000);
      equal(await tab.text(shown), `${runs}|Play it`);

      await press(tab, button);
      await tab.until(`runs.textContent == ${runs + 1}`);
    });
  }
}

const boardWays = {
  "key on the board": (tab) => tab.key("Enter"),
  "click on its arrow": (tab, _, arrow) => tab.click(arrow),
};

for (const [way, press] of Object.entries({ ...ways, ...boardWays })) {
  await test(`a ${way} sends nothing while the hint is slow to be drawn`, async (open) => {
    const tab = await open(1);
    const [button, [, arrow]] = [await tab.button("Hint"), await tab.places("3,0")];
    await tab.run(`new MutationObserver((_, observer) => {
      if (!document.body.textContent.includes("Play it")) return;
      observer.disconnect();
      for (const end = Date.now() + 1000; Date.now() < end; );
    }).observe(document.body, { subtree: true, childList: true, characterData: true })`);
    if (way in boardWays) await tab.run("board.focus()");
    await tab.key("h");
    await sleep(500);
    await press(tab, button, arrow);
    await sleep(1000);
    equal(await tab.text(shown), "0|Play it");

    await press(tab, button, arrow);
    await tab.until("runs.textContent == 1");
  });
}

await finish();
