#!/usr/bin/env node
// Listens to the built page across Mute and Listen.
import assert from "node:assert/strict";
import { guttersEmpty } from "./support/page.mjs";
import { fallsSilent, listeningTest, soundComesOut, stormIsHeard } from "./support/wiretap.mjs";

listeningTest("Mute stops the sound, and nothing but Listen brings it back", async (page) => {
  await page.click("Mute");
  await fallsSilent(page);
  await page.click("Skip to storm");
  await page.slide("Volume", 80);
  assert.ok(await page.isSilent());
  await page.click("Listen");
  await stormIsHeard(page);
});

listeningTest("listening again, however soon, leaves just one synthesizer", async (page) => {
  await page.click("Mute");
  await fallsSilent(page);
  await page.click("Listen");
  await soundComesOut(page);
  assert.equal(await page.synthesizersPlaying(), 1);

  // The first readings after this may still be from before it, so they're passed over.
  await page.click("Mute", "Listen", "Mute", "Listen", "Mute", "Listen");
  await page.record(0.5);
  await soundComesOut(page);
  assert.equal(await page.synthesizersPlaying(), 1);
});

listeningTest("each drip is heard once, unless it fell during Mute", async (page) => {
  await page.shower();
  await guttersEmpty(page);
  await page.record(2);
  const drips = await page.dripsSeen();
  assert.ok(drips >= 3);
  assert.equal(await page.dripsHeard(), drips);

  await page.click("Mute");
  await page.shower();
  await guttersEmpty(page);
  await page.click("Listen");
  await soundComesOut(page);
  await page.record(2);
  assert.ok((await page.dripsSeen()) > drips);
  assert.equal(await page.dripsHeard(), drips);
});
