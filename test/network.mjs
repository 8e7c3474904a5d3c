#!/usr/bin/env node
// Listens to the built page when the synthesizer's script can't be loaded.
import assert from "node:assert/strict";
import { test } from "node:test";
import { buttonSays, eventually, isPlaying, openPage, stormy } from "./support/listener.mjs";

const limit = { timeout: 120_000 };
const notice = "The sound couldn’t be loaded. Check your connection, and press Listen to try again.";

const drop = (response) => response.destroy();

async function saysWhy(page) {
  await eventually("there's a notice", () => page.notices());
  assert.equal(await page.notices(), `${notice}×`);
  await buttonSays(page, "Listen");
  await page.run(() => document.querySelector(".toast button").click());
  await eventually("the notice goes", async () => !(await page.notices()));
}

test("Listen says that the connection is lost, and works once it's back", limit, async (context) => {
  const page = await openPage(context);
  await page.slide("Storm after storm", 100);
  page.setNetworkFault(drop);
  for (let presses = 0; presses < 2; presses++) {
    await page.click("Listen");
    await saysWhy(page);
  }

  await page.click("Skip to storm");
  page.setNetworkFault(null);
  await page.click("Listen");
  await isPlaying(page);
  await eventually("the storm is heard", async () => (await page.loudness()) > stormy);
  assert.equal(await page.notices(), "");
});
