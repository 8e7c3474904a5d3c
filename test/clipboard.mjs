#!/usr/bin/env node
// Copies a link from the built page in Chromium, since a page test's browser never refuses to.
import assert from "node:assert/strict";
import { test } from "node:test";
import { eventually, openPage } from "./support/page.mjs";

const changeable = "40.18.30.5.7-20.15.25.25.15-35.10.30.20.5-25.15.45.15.0-30.15.10.0.45";

// Chromium refuses every permission that isn't in the list.
const allowOnly = (page, permissions) => page.command("Browser.grantPermissions", { permissions });

async function copySays(page, notice) {
  await page.click("Copy a link");
  await eventually("there's a notice", () => page.notices());
  assert.equal(await page.notices(), `${notice}×`);
  await page.dismissNotice();
}

test("a refused copy says so, and a later one works", { timeout: 120_000 }, async (context) => {
  const page = await openPage(context);
  await allowOnly(page, []);
  await copySays(page, "This browser wouldn’t copy the link.");

  await allowOnly(page, ["clipboardReadWrite", "clipboardSanitizedWrite"]);
  await copySays(page, "Copied a link to these wheels.");
  const [link, origin] = await page.run(async () => [await navigator.clipboard.readText(), origin]);
  assert.equal(link, `${origin}/?wheels=${changeable}`);
});
