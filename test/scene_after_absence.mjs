#!/usr/bin/env node
// However the reader has been away from the built page, its scene plays nothing from that time.
import assert from "node:assert/strict";
import { test } from "node:test";
import { setTimeout as sleep } from "node:timers/promises";
import { eventually, openPage } from "./support/page.mjs";
import { holdTimers, skipAhead } from "./support/time.mjs";
import { isPlaying, openTappedPage } from "./support/wiretap.mjs";

// Runs in the page. At each frame it notes whatever is playing in the scene and doesn't loop, such
// as a flash, a drip, a fade or a bird's flight. It looks after the page has drawn that frame.
function watchScene() {
  const scene = document.querySelector(".scene");
  const marker = document.body.appendChild(document.createElement("div"));
  window.played = new Set();
  window.framesSeen = 0;
  new ResizeObserver(() => {
    framesSeen++;
    for (const animation of scene.getAnimations({ subtree: true })) {
      if (animation.effect.getTiming().iterations === Infinity) continue;
      played.add(animation.animationName?.split("-")[0] ?? animation.transitionProperty);
    }
  }).observe(marker);
  let width = 1;
  const eachFrame = () => {
    marker.style.width = `${(width = 3 - width)}px`;
    requestAnimationFrame(eachFrame);
  };
  eachFrame();
}

async function allowMotion(page) {
  // A small scene is cheap to animate.
  const small = { width: 240, height: 200, deviceScaleFactor: 1, mobile: false };
  await page.command("Emulation.setDeviceMetricsOverride", small);
  const features = [{ name: "prefers-reduced-motion", value: "no-preference" }];
  await page.command("Emulation.setEmulatedMedia", { features });
  await page.run(watchScene);
}

const startWatching = (page) => page.run(() => (played.clear(), (framesSeen = 0)));

const weather = (page) => page.run(() => document.querySelector(".scene").dataset.weather);

async function hide(page) {
  await page.hide();
  await eventually("the tab is hidden", () => page.run(() => document.hidden));
}

// That's long enough for a spell to end, and for the yard to have nothing more to do.
const longAway = 115;

// Each of these goes away for that long, and comes back.
const absences = {
  async "in another tab"(page) {
    await hide(page);
    await skipAhead(page, longAway);
    await sleep(1500);
    await startWatching(page);
    await page.show();
  },

  async "in another tab, with the timers held back"(page) {
    await hide(page);
    await holdTimers(page);
    await sleep(1000);
    await skipAhead(page, longAway);
    await startWatching(page);
    await page.show();
    await sleep(500);
    await page.run(() => releaseTimers());
  },

  async "asleep, with the tab in view"(page) {
    await holdTimers(page);
    const isStill = () => page.run(() => played.size === 0 && framesSeen > 0);
    await eventually("the scene is still", async () => {
      await startWatching(page);
      await sleep(200);
      return isStill();
    });
    await skipAhead(page, longAway);
    await page.run(() => releaseTimers());
  },
};

// The weather that the reader leaves, and the one that follows it for good.
const changes = [["storm", "sun"], ["drizzle", "wind"], ["wind", "snow"]];

const capitalized = (word) => word[0].toUpperCase() + word.slice(1);

for (const [absence, goAway] of Object.entries(absences)) {
  test(`after a while ${absence}, nothing old is played`, { timeout: 180_000 }, async (context) => {
    const page = await openPage(context);
    await allowMotion(page);
    for (const [before, after] of changes) {
      await page.slide(`${capitalized(after)} after ${before}`, 100);
      await page.slide(`${capitalized(after)} after ${after}`, 100);
      if ((await weather(page)) !== before) await page.click(`Skip to ${before}`);
      await goAway(page);
      await eventually("the weather has changed", async () => (await weather(page)) === after);
      await eventually("it has been drawn", () => page.run(() => framesSeen > 10));
      const playedSince = await page.run(() => [...played]);
      assert.deepEqual(playedSince, [], `It went from ${before} to ${after}.`);
    }
  });
}

test("with sound too, only later weather is played", { timeout: 180_000 }, async (context) => {
  const page = await openTappedPage(context);
  await allowMotion(page);
  await page.slide("Sun after storm", 100);
  await page.slide("Sun after sun", 100);
  await page.click("Listen", "Skip to storm");
  await isPlaying(page);
  await absences["in another tab"](page);
  await eventually("it has been drawn", () => page.run(() => framesSeen > 10));
  assert.deepEqual(await page.run(() => [...played]), []);

  await page.slide("Storm after storm", 100);
  await page.click("Skip to storm");
  await eventually("there's a flash, a drip and a fade", async () => {
    await skipAhead(page, 0.4);
    return page.run(() => ["flash", "drip", "opacity"].every((name) => played.has(name)));
  });
});
