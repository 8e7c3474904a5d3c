#!/usr/bin/env node
// Times the built page's weather in Chromium, since a page test's timers are never held back.
import assert from "node:assert/strict";
import { describe, test } from "node:test";
import { setTimeout as sleep } from "node:timers/promises";
import { eventually, openPage } from "./support/page.mjs";
import { skipAhead } from "./support/time.mjs";

// When the page's countdown says that the next spin will come, in seconds by the page's clock.
const spinTime = (page) =>
  page.run(() => {
    const caption = document.querySelector("#spin-caption").textContent;
    const [, minutes, seconds] = caption.match(/(\d+):(\d+)/);
    return performance.now() / 1000 + 60 * Number(minutes) + Number(seconds);
  });

async function openWithLongestBeat(context) {
  const page = await openPage(context);
  await page.run(() => {
    const option = document.querySelector("option[value=unhurried]");
    option.selected = true;
    option.parentElement.dispatchEvent(new Event("change", { bubbles: true }));
  });
  await eventually("the beat changes", async () => (await spinTime(page)) > 200);
  return page;
}

// The countdown is in whole seconds. A busy machine may draw it late, but lost time stays lost.
const spinIsDueAt = (page, due) =>
  eventually("the spin is on time", async () => Math.abs((await spinTime(page)) - due) < 2);

describe("the weather keeps time", { concurrency: true, timeout: 180_000 }, () => {
  // Chromium slows the timers of a hidden tab, unless it's making enough sound.
  test("in a hidden tab that's quiet", async (context) => {
    const page = await openWithLongestBeat(context);
    const due = await spinTime(page);
    await page.hide();
    await sleep(15_000);
    assert.ok(await page.run(() => document.hidden));
    await spinIsDueAt(page, due);
  });

  test("however late its timers are", async (context) => {
    const page = await openWithLongestBeat(context);
    const due = await spinTime(page);
    await page.run(() => {
      const { setTimeout } = window;
      window.lateness = 0;
      window.setTimeout = (run, ms = 0, ...rest) => setTimeout(run, ms + lateness, ...rest);
    });

    // These are part of a tick, a few ticks and many.
    for (const ms of [170, 730, 4100]) {
      await page.run((ms) => (lateness = ms), ms);
      await sleep(7000);
      await spinIsDueAt(page, due);
    }

    // The last late timer has to go off first.
    await page.run(() => (lateness = 0));
    await sleep(5000);

    // After a day's sleep, it makes up just two minutes.
    await skipAhead(page, 86_400);
    await spinIsDueAt(page, due + 86_400 - 120);
  });
});
