#!/usr/bin/env node
// Drips that fall while the browser has the built page's audio stopped are never heard. Draining
// the gutters takes half a minute, so this runs beside interruptions.mjs.
import assert from "node:assert/strict";
import { setTimeout as sleep } from "node:timers/promises";
import { guttersEmpty } from "./support/page.mjs";
import { isPlaying, listeningTest } from "./support/wiretap.mjs";

listeningTest("audio that resumes by itself has no drips from the silence", async (page) => {
  await page.unasked("suspend");
  await page.click("Skip to drizzle");
  await sleep(2000);
  await page.click("Skip to sun");
  await guttersEmpty(page);
  await page.unasked("resume");
  await isPlaying(page);
  await page.record(1);
  assert.ok((await page.dripsSeen()) >= 3);
  assert.equal(await page.dripsHeard({ withDove: true }), 0);
});
