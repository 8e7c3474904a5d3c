#!/usr/bin/env node
// Listens to the built page in Chromium, since a page test can't hear what reaches the speakers.
import assert from "node:assert/strict";
import { test } from "node:test";
import { audible, eventually, listeningTest, openPage, stormy } from "./support/listener.mjs";

listeningTest("the sound follows the volume and the weather, even in a hidden tab", async (page) => {
  await page.click("Skip to storm");
  await eventually("the storm is heard", async () => (await page.loudness()) > stormy);
  await page.slide("Volume", 20);
  await eventually("it's soft", async () => (await page.loudness()) < stormy / 4);
  assert.ok((await page.loudness()) > audible);
  await page.slide("Volume", 0);
  await eventually("it's silent", () => page.isSilent());
  await page.slide("Volume", 70);
  await eventually("it's loud again", async () => (await page.loudness()) > stormy);

  await page.slide("Sun after storm", 100);
  await page.click("Spin now");
  await page.hide();
  await eventually("the storm passes", async () => (await page.loudness()) < stormy / 2);
  assert.ok((await page.loudness()) > audible);
  assert.ok(await page.run(() => document.hidden));
});

// A browser hides the audio thread from a page that isn't on https.
test("with no audio thread, the page says why it's silent", { timeout: 120_000 }, async (context) => {
  const page = await openPage(context);
  const shows = (text) => page.run((text) => document.body.innerText.includes(text), text);
  await page.run(() => delete BaseAudioContext.prototype.audioWorklet);
  await page.click("Listen");
  await eventually("it says why", () => shows("It needs Web Audio, on an https page."));
  assert.ok(!(await shows("Mute")));
});
