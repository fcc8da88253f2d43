#!/usr/bin/env node
// The stars as they're painted with forced colors.
import { deepEqual } from "node:assert/strict";
import { finish, test } from "./support/chromium.mjs";

function forceColors(tab, scheme) {
  return tab.call("Emulation.setEmulatedMedia", { features: [
    { name: "forced-colors", value: "active" },
    { name: "prefers-color-scheme", value: scheme },
    { name: "prefers-reduced-motion", value: "reduce" },
  ] });
}

// This runs in the page. A star looks earned if its middle stands out from the ground beside it by
// the 3 to 1 that WCAG asks for, and unearned if its middle is that ground.
async function readStars(picture) {
  const image = new Image();
  image.src = `data:image/png;base64,${picture}`;
  await image.decode();
  const pen = new OffscreenCanvas(image.width, image.height).getContext("2d");
  pen.drawImage(image, 0, 0);
  const light = (x, y) => [...pen.getImageData(x, y, 1, 1).data].slice(0, 3)
    .reduce((sum, part, i) => sum + [0.2126, 0.7152, 0.0722][i] * (part / 255) ** 2.2, 0.05);

  return [...document.querySelectorAll(".stars")].map((stars) => [...stars.querySelectorAll("svg")].map((star) => {
    const { x, y, width, height } = star.getBoundingClientRect();
    const [middle, ground] = [light(x + width / 2, y + height / 2), light(x + 1, y + 1)];
    const contrast = Math.max(middle / ground, ground / middle);
    return contrast >= 3 ? "*" : contrast < 1.2 ? "-" : "?";
  }).join(""));
}

// The win's stars, if there are any, and then each puzzle's.
async function painted(tab) {
  const { data } = await tab.call("Page.captureScreenshot");
  return tab.run(`(${readStars})("${data}")`);
}

const unplayed = (count) => Array(count).fill("---");

for (const scheme of ["dark", "light"]) {
  await test(`with ${scheme} forced colors, a win one over par shows two stars`, async (open) => {
    const tab = await open(2);
    await forceColors(tab, scheme);
    for (const move of ["7,0", "0,3", "3,0"]) await tab.send(move);
    deepEqual(await painted(tab), ["**-", "---", "**-", ...unplayed(10)]);
    await tab.load(1);
    deepEqual(await painted(tab), ["---", "**-", ...unplayed(10)]);
  });

  await test(`with ${scheme} forced colors, all stars are painted as their labels say`, async (open) => {
    const tab = await open(1);
    await forceColors(tab, scheme);
    await tab.send("3,0");

    // With puzzle 1, these earn three stars, two, one and none.
    await tab.run(`localStorage["progress/2"] = '{"fewest_runs":3}'; localStorage["progress/3"] = '{"fewest_runs":9}'`);
    for (const puzzle of [1, 2, 3, 4]) {
      await tab.load(puzzle);
      for (const pointedAt of ["1", "2", "3", "4"]) {
        await tab.call("Input.dispatchMouseEvent", { type: "mouseMoved", ...await tab.button(pointedAt) });
        const counts = await tab.run(`[...document.querySelectorAll(".stars")].map((it) => parseInt(it.ariaLabel))`);
        deepEqual(counts.slice(-12, -8), [3, 2, 1, 0]);
        deepEqual(await painted(tab), counts.map((count) => "*".repeat(count).padEnd(3, "-")));
      }
    }
  });
}

await finish();
