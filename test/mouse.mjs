#!/usr/bin/env node
// Sweeps round a wheel of the built page with each mouse button, since a page test has only one.
import assert from "node:assert/strict";
import { test } from "node:test";
import { openPage } from "./support/page.mjs";

// Goes a quarter turn clockwise from the top of the sun's wheel.
async function sweep(page, button) {
  const { x, y, width, height } = await page.run(() => {
    const wheel = document.querySelector("#after-sun .wheel");
    wheel.scrollIntoView({ block: "center" });
    return wheel.getBoundingClientRect().toJSON();
  });
  const top = { x: x + 0.5 * width + 1, y: y + 0.15 * height };
  const side = { x: x + 0.85 * width, y: y + 0.5 * height - 1 };
  const steps = { mousePressed: top, mouseMoved: side, mouseReleased: side };
  for (const [type, point] of Object.entries(steps)) {
    await page.command("Input.dispatchMouseEvent", { type, button, clickCount: 1, ...point });
  }
}

const sunWheel = (page) =>
  page.run(() =>
    [...document.querySelectorAll("#after-sun .slider b")].map((it) => it.textContent).join(" "),
  );

const canUndo = (page) => page.run(() => !document.querySelector('[aria-label="Undo"]').disabled);

test("only the left button paints", { timeout: 120_000 }, async (context) => {
  const page = await openPage(context);
  await page.click("Paint snow");
  await sweep(page, "right");
  assert.deepEqual([await sunWheel(page), await canUndo(page)], ["40 18 30 5 7", false]);
  await sweep(page, "left");
  assert.deepEqual([await sunWheel(page), await canUndo(page)], ["15 18 30 5 32", true]);
});
