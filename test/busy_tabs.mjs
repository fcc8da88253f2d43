#!/usr/bin/env node
// What one tab saves while another is busy.
import { equal } from "node:assert/strict";
import { finish, sleep, test } from "./support/chromium.mjs";

const scores = "#runs, #best, #unaided";
const showsHint = `document.body.textContent.includes("Play it")`;

// A tab that was busy has made any save of its own by then.
const settle = () => sleep(1000);

const holdUp = (tab) => tab.run("for (const end = Date.now() + 1500; Date.now() < end; );");

for (const delay of [100, 300, 500]) {
  await test(`a win outlasts a tab that began to lay a wild patch ${delay} ms before`, async (open) => {
    const [tab, busy] = [await open(1), await open()];
    const [pearl, arrow] = await tab.places("3,0");
    await tab.click(pearl);
    await busy.visit(998921);
    await sleep(delay);
    await tab.click(arrow);
    await busy.shown();
    await settle();
    await tab.load();
    equal(await tab.text(scores), "1|1|1");
    await tab.press("Restart");
    await tab.press("Best game");
    equal(await tab.text("#status"), "A star in 1 run, right on par. Unaided.");
  });
}

await test("a mark outlasts a tab that was finding a hint", async (open) => {
  const [tab, busy] = [await open(1), await open(12)];
  await busy.send("38,3");
  const asked = busy.press("Hint");
  await sleep(250);
  await tab.press("Hint");
  await Promise.all([asked, tab.until(showsHint), busy.until(showsHint)]);
  await settle();
  await tab.load();
  await tab.send("3,0");
  equal(await tab.text("#unaided, #status"), "–|A star in 1 run, right on par. With help.");
  await tab.load(12);
  equal(await tab.text("#runs, #mark"), "1|Helped until you restart.");
});

// Each has a puzzle, the keys to try on the busy tab, and a way to make it busy without waiting.
const ways = {
  "laying a wild patch": [998921, [null, "g"], async (busy) => { await busy.visit(998921); await sleep(300); }],
  "finding a hint": [12, [null, "r"], async (busy) => { busy.key("h"); await sleep(250); }],
  "held up by anything else": [5, ["g", "r"], async (busy) => { holdUp(busy); await sleep(100); }],
};

for (const [way, [puzzle, keys, begin]] of Object.entries(ways)) {
  for (const key of keys) {
    await test(`runs outlast a tab that's ${way} on the same puzzle, and is given ${key ?? "no key"}`, async (open) => {
      const tab = await open(puzzle);
      const sendByKeys = () => Promise.all([1, 2, 3].map(() => tab.key("Enter")));
      await tab.run("board.focus()");
      await sendByKeys();
      const busy = await open(puzzle);
      await busy.call("Emulation.setCPUThrottlingRate", { rate: 2 });
      await begin(busy);
      await sendByKeys();
      await sendByKeys();
      equal(await tab.text("#runs"), "3");

      if (key) await busy.key(key);
      await busy.shown();
      await settle();

      // On a quick machine the key may come after the work, and that Restart can be undone.
      if (key == "r" && await busy.text("#runs") == "0") {
        await busy.press("Undo");
        await settle();
      }

      equal(await busy.text("#runs"), "3");
      await tab.load();
      equal(await tab.text("#runs"), "3");
    });
  }
}

await test("a win that was kept waiting is saved, even if its tab then leaves at once", async (open) => {
  const tab = await open(1);
  const [pearl, arrow] = await tab.places("3,0");
  await tab.click(pearl);
  await tab.run(`addEventListener("pointerup", () => { window.isLeft = true; location.reload() })`);
  holdUp(tab);
  await sleep(100);
  await tab.click(arrow);
  await tab.shown();
  equal(await tab.text(scores), "1|1|1");
});

await finish();
