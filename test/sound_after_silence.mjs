#!/usr/bin/env node
// However the sound stops and comes back, none of the weather from before is heard in it.
import assert from "node:assert/strict";
import { holdTimers, skipAhead } from "./support/time.mjs";
import {
  buttonSays,
  fallsSilent,
  isPlaying,
  listeningTest,
  stormIsHeard,
} from "./support/wiretap.mjs";

const suspend = (page) => page.unasked("suspend");
const resume = (page) => page.unasked("resume");
const close = (page) => page.unasked("close");

async function listen(page) {
  await buttonSays(page, "Listen");
  await page.click("Listen");
}

// New audio has to load the synthesizer's script again.
async function closeAndStall(page) {
  await close(page);
  await page.run(() => {
    const { addModule } = Worklet.prototype;
    const loaded = new Promise((resolve) => (window.finishLoading = resolve));
    Worklet.prototype.addModule = async function (address, ...rest) {
      if (address !== "/meter.js") await loaded;
      return addModule.call(this, address, ...rest);
    };
  });
  await listen(page);
}

// A frozen page hears nothing of the audio until it thaws, so it can't stop the first moment.
const freeze = (page) => page.run(() => ((isNewsHeld = true), unasked("suspend")));
async function thaw(page) {
  await resume(page);
  await page.run(() => {
    isNewsHeld = false;
    contexts.at(-1).dispatchEvent(new Event("statechange"));
  });
  await page.record(0.3);
  await page.forgetReadings();
}

const ways = [
  ["Mute and Listen", (page) => page.click("Mute"), listen],
  ["a suspension and Listen", suspend, listen],
  ["a suspension that ends by itself", suspend, resume],
  ["a close and Listen", close, listen],
  ["a close and a slow start", closeAndStall, (page) => page.run(() => finishLoading())],
  ["a suspension that the page hears of afterward", freeze, thaw],
];

for (const [way, stop, bringBack] of ways) {
  listeningTest(`after ${way}, a storm that has passed isn't heard`, async (page) => {
    await page.slide("Sun after storm", 100);
    await page.click("Skip to storm");
    await stormIsHeard(page);
    await holdTimers(page);
    await stop(page);
    await fallsSilent(page, 0.2);

    // That's long enough for the storm to end, and for the gutters to drip dry.
    await skipAhead(page, 115);
    await page.forgetReadings();
    await bringBack(page);
    await isPlaying(page);
    await page.run(() => releaseTimers());
    await page.record(1.5);

    assert.equal(await page.gutterWater(), 0);
    assert.equal(await page.dripsHeard({ withDove: true }), 0);

    // Sun has reached 0.026 here, a storm 0.06, and thunder 0.17.
    const rumble = await page.run(() => Math.sqrt(Math.max(...readings.map((it) => it.rumble))));
    assert.ok(rumble < 0.035, `It rumbles at ${rumble}.`);
  });
}
