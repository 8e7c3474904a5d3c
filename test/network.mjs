#!/usr/bin/env node
// Listens to the built page when the synthesizer's script can't be loaded.
import assert from "node:assert/strict";
import { test } from "node:test";
import { setTimeout as sleep } from "node:timers/promises";
import { eventually } from "./support/page.mjs";
import {
  buttonSays,
  fallsSilent,
  isPlaying,
  openTappedPage,
  stormIsHeard,
} from "./support/wiretap.mjs";

const limit = { timeout: 120_000 };
const notice =
  "The sound couldn’t be loaded. Check your connection, and press Listen to try again.";

const drop = (response) => response.destroy();

async function saysWhy(page) {
  await eventually("there's a notice", () => page.notices());
  assert.equal(await page.notices(), `${notice}×`);
  await buttonSays(page, "Listen");
  await page.dismissNotice();
}

test("Listen blames the connection, and works once it's back", limit, async (context) => {
  const page = await openTappedPage(context);
  await page.slide("Storm after storm", 100);
  page.setNetworkFault(drop);
  for (let presses = 0; presses < 2; presses++) {
    await page.click("Listen");
    await saysWhy(page);
  }

  await page.click("Skip to storm");
  page.setNetworkFault(null);
  await page.click("Listen");
  await isPlaying(page);
  await stormIsHeard(page);
  assert.equal(await page.notices(), "");
});

const faults = {
  "a dropped connection": drop,
  "a server's error": (response) => response.writeHead(503).end(),
  "a hotel's sign-in page": (response) =>
    response.writeHead(200, { "content-type": "text/html" }).end("<h1>Sign in</h1>"),
};

// What happens between the press and the failure. In all but the first, nobody is waiting by then.
const meanwhiles = {
  nothing: null,
  Mute: (page) => page.click("Mute"),
  "a suspension": (page) => page.unasked("suspend"),
  "a close": (page) => page.unasked("close"),
};

// New audio has to load the script again, so each round begins by closing the last one's.
test("however loading fails, the next Listen brings sound", limit, async (context) => {
  const page = await openTappedPage(context);
  await page.slide("Sun after sun", 100);
  for (const [fault, fail] of Object.entries(faults)) {
    for (const [meanwhile, act] of Object.entries(meanwhiles)) {
      try {
        const request = new Promise((resolve) =>
          page.setNetworkFault((response, path) =>
            path.endsWith(".js") ? resolve(response) : fail(response),
          ),
        );
        await page.click("Listen");
        const response = await request;
        await act?.(page);
        if (act) await buttonSays(page, "Listen");

        // Chromium may try again by itself.
        page.setNetworkFault(fail);
        fail(response);
        await (act ? sleep(300) : saysWhy(page));

        page.setNetworkFault(null);
        await page.click("Listen");
        await isPlaying(page);
        assert.equal(await page.notices(), "");
        const open = await page.run(() => contexts.filter((it) => it.state !== "closed").length);
        assert.equal(open, 1);
        await page.unasked("close");
        await buttonSays(page, "Listen");
      } catch (cause) {
        throw new Error(`With ${meanwhile} and then ${fault}: ${cause.message}`, { cause });
      }
    }
  }
});

test("once there has been sound, Listen needs no network", limit, async (context) => {
  const page = await openTappedPage(context);
  await page.click("Listen");
  await isPlaying(page);
  page.setNetworkFault(drop);
  await page.click("Mute", "Listen", "Mute");
  await fallsSilent(page, 0.2);
  await page.click("Listen");
  await isPlaying(page);
});
