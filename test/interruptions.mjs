#!/usr/bin/env node
// Listens to the built page as the browser stops and starts its audio unasked.
import assert from "node:assert/strict";
import { setTimeout as sleep } from "node:timers/promises";
import { eventually } from "./support/page.mjs";
import {
  buttonSays,
  fallsSilent,
  isPlaying,
  listeningTest,
  refusalNotice,
} from "./support/wiretap.mjs";

listeningTest("when the audio is suspended, the weather goes on until Listen", async (page) => {
  await page.unasked("suspend");
  await buttonSays(page, "Listen");
  const before = await page.spinCaption();
  await eventually("the countdown goes on", async () => (await page.spinCaption()) !== before);
  await page.click("Listen");
  await isPlaying(page);
});

listeningTest("audio that resumes by itself has no drips from the silence", async (page) => {
  await page.unasked("suspend");
  await page.click("Skip to drizzle");
  await sleep(2000);
  await page.click("Skip to sun");
  await eventually("the gutters empty", async () => (await page.gutterWater()) === 0);
  await page.unasked("resume");
  await isPlaying(page);
  await page.record(1);
  assert.ok((await page.dripsSeen()) >= 3);
  assert.equal(await page.dripsHeard({ withDove: true }), 0);
});

listeningTest("when the audio is closed, one press brings sound", async (page) => {
  await page.unasked("close");
  await buttonSays(page, "Listen");
  await page.click("Listen");
  await isPlaying(page);
});

listeningTest("after Mute, audio that resumes by itself is silent", async (page) => {
  await page.click("Mute");
  await fallsSilent(page);
  const [silent] = await Promise.all([page.isSilent(), page.unasked("resume")]);
  assert.ok(silent);
  assert.equal(await page.label(), "Listen");
  await page.click("Listen");
  await isPlaying(page);
});

listeningTest("when the browser refuses, it says why, and Listen tries again", async (page) => {
  await page.unasked("suspend");
  await page.refuse("ignore");
  await buttonSays(page, "Listen");
  await page.click("Listen");
  await eventually("it says why", async () => {
    assert.equal(await page.label(), "Listen");
    return page.shows(refusalNotice);
  });
  assert.ok(await page.isSilent());
  await page.refuse(null);
  await page.click("Listen");
  await isPlaying(page);
});
