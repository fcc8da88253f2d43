#!/usr/bin/env node
// The mouse's other buttons.
import { equal } from "node:assert/strict";
import { finish, test } from "./support/chromium.mjs";

await test("only the left button chooses a pearl", async (open) => {
  const tab = await open(1);
  const [pearl] = await tab.places("3,0");
  for (const [button, arrows] of [["right", 0], ["middle", 0], ["left", 6]]) {
    await tab.click(pearl, button);
    await tab.drawn();
    equal(await tab.run(`document.querySelectorAll(".arrow").length`), arrows);
  }
});

await finish();
