#!/usr/bin/env node
// A browser that refuses the page any use of its storage.
import { equal } from "node:assert/strict";
import { finish, test } from "./support/chromium.mjs";

// This is what Chromium does when a site's data is blocked.
const refuseStorage = `for (const name of ["localStorage", "sessionStorage"]) {
  Object.defineProperty(window, name, { get() { throw new DOMException("Access is denied", "SecurityError"); } });
}`;

const warns = `document.body.textContent.includes("Your changes couldn't be saved on this device.")`;
const scores = "#runs, #best, #unaided";

await test("with no storage, a win is warned of, and lasts until a reload", async (open) => {
  const tab = await open();
  await tab.call("Page.enable");
  await tab.call("Page.addScriptToEvaluateOnNewDocument", { source: refuseStorage });
  await tab.load(1);
  await tab.drawn();
  equal(await tab.run(warns), false);
  await tab.send("3,0");
  equal(await tab.text(scores), "1|1|1");
  await tab.until(warns);

  await tab.press("Restart");
  for (const puzzle of [2, 1]) {
    await tab.press(puzzle);
    await tab.until(`document.querySelector("#title small").textContent == "No. ${puzzle}"`);
  }

  equal(await tab.text(scores), "0|1|1");
  await tab.press("Best game");
  await tab.drawn();
  equal(await tab.text("#status"), "A star in 1 run, right on par. Unaided.");
  await tab.load();
  equal(await tab.text(scores), "0|–|–");
});

await finish();
