#!/usr/bin/env node
// Listens to the built page in Chromium, since a page test can't hear what reaches the speakers.
import assert from "node:assert/strict";
import { test } from "node:test";
import { eventually, openPage } from "./support/listener.mjs";

// At the usual volume, sun is between these two, and a storm is above both.
const audible = 0.002;
const stormy = 0.07;

// Each test begins with Listen, on wheels that keep sun or storm until it skips to another weather.
function listeningTest(title, steps) {
  test(title, { timeout: 120_000 }, async (context) => {
    const page = await openPage(context);
    await page.slide("Sun after sun", 100);
    await page.slide("Storm after storm", 100);
    assert.equal(await page.synthesizersPlaying(), 0);
    await page.click("Listen");
    await eventually("sound comes out", async () => (await page.loudness()) > audible);
    await steps(page);
  });
}

listeningTest("the sound follows the volume and the weather, even in a hidden tab", async (page) => {
  await page.click("Skip to storm");
  await eventually("the storm is heard", async () => (await page.loudness()) > stormy);
  await page.slide("Volume", 20);
  await eventually("it's soft", async () => (await page.loudness()) < stormy / 4);
  assert.ok((await page.loudness()) > audible);
  await page.slide("Volume", 0);
  await eventually("it's silent", () => page.isSilent());
  await page.slide("Volume", 70);
  await eventually("it's loud again", async () => (await page.loudness()) > stormy);

  await page.slide("Sun after storm", 100);
  await page.click("Spin now");
  await page.hide();
  await eventually("the storm passes", async () => (await page.loudness()) < stormy / 2);
  assert.ok((await page.loudness()) > audible);
  assert.ok(await page.run(() => document.hidden));
});

listeningTest("Mute stops the sound, and nothing but Listen brings it back", async (page) => {
  await page.click("Mute");
  await eventually("it's silent", () => page.isSilent());
  await page.click("Skip to storm");
  await page.slide("Volume", 80);
  assert.ok(await page.isSilent());
  await page.click("Listen");
  await eventually("the storm is heard", async () => (await page.loudness()) > stormy);
});

listeningTest("listening again, however soon, leaves just one synthesizer", async (page) => {
  await page.click("Mute");
  await eventually("it's silent", () => page.isSilent());
  await page.click("Listen");
  await eventually("sound comes out", async () => (await page.loudness()) > audible);
  assert.equal(await page.synthesizersPlaying(), 1);

  // The first readings after this may still be from before it, so they're passed over.
  await page.click("Mute", "Listen", "Mute", "Listen", "Mute", "Listen");
  await page.record(0.5);
  await eventually("sound comes out", async () => (await page.loudness()) > audible);
  assert.equal(await page.synthesizersPlaying(), 1);
});

listeningTest("each drip is heard once, unless it fell during Mute", async (page) => {
  const drain = () => eventually("the gutters empty", async () => (await page.gutterWater()) === 0);

  await page.shower();
  await drain();
  await page.record(2);
  const drips = await page.dripsSeen();
  assert.ok(drips >= 3);
  assert.equal(await page.dripsHeard(), drips);

  await page.click("Mute");
  await page.shower();
  await drain();
  await page.click("Listen");
  await eventually("sound comes out", async () => (await page.loudness()) > audible);
  await page.record(2);
  assert.ok((await page.dripsSeen()) > drips);
  assert.equal(await page.dripsHeard(), drips);
});

// A browser hides the audio thread from a page that isn't on https.
test("with no audio thread, the page says why it's silent", { timeout: 120_000 }, async (context) => {
  const page = await openPage(context);
  const shows = (text) => page.run((text) => document.body.innerText.includes(text), text);
  await page.run(() => delete BaseAudioContext.prototype.audioWorklet);
  await page.click("Listen");
  await eventually("it says why", () => shows("It needs Web Audio, on an https page."));
  assert.ok(!(await shows("Mute")));
});
