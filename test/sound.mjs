#!/usr/bin/env node
// Listens to the built page in Chromium, since a page test can't hear what reaches the speakers.
import assert from "node:assert/strict";
import { test } from "node:test";
import { eventually } from "./support/page.mjs";
import {
  audible,
  fallsSilent,
  listeningTest,
  openTappedPage,
  soundComesOut,
  stormIsHeard,
  stormy,
} from "./support/wiretap.mjs";

listeningTest("sound follows the volume and the weather, even in a hidden tab", async (page) => {
  await page.click("Skip to storm");
  await stormIsHeard(page);
  await page.slide("Volume", 20);
  await eventually("it's soft", async () => (await page.loudness()) < stormy / 4);
  assert.ok((await page.loudness()) > audible);
  await page.slide("Volume", 0);
  await fallsSilent(page);
  await page.slide("Volume", 70);
  await stormIsHeard(page);

  await page.slide("Sun after storm", 100);
  await page.click("Spin now");
  await page.hide();
  await eventually("the storm passes", async () => (await page.loudness()) < stormy / 2);
  assert.ok((await page.loudness()) > audible);
  assert.ok(await page.run(() => document.hidden));
});

listeningTest("a Mute that comes as the sound is starting doesn't spoil Listen", async (page) => {
  await page.click("Mute");
  await fallsSilent(page);

  // The page is kept busy between two clicks, so it can't learn that the first started the audio.
  await page.run(() => {
    const button = document.querySelector(".listen button");
    button.click();
    const until = performance.now() + 300;
    while (performance.now() < until);
    button.click();
  });
  await fallsSilent(page);

  await page.click("Listen");
  await soundComesOut(page);
});

// A browser hides the audio thread from a page that isn't on https.
test("with no audio thread, it says why it's silent", { timeout: 120_000 }, async (context) => {
  const page = await openTappedPage(context);
  await page.run(() => delete BaseAudioContext.prototype.audioWorklet);
  await page.click("Listen");
  await eventually("it says why", () => page.shows("It needs Web Audio, on an https page."));
  assert.ok(!(await page.shows("Mute")));
});
