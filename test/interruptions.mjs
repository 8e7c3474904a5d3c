#!/usr/bin/env node
// Tries everything that the reader or the browser can do to the built page's sound, from every
// situation that those can lead to. There's sound just when it's both wanted and allowed.
import assert from "node:assert/strict";
import { eventually } from "./support/page.mjs";
import {
  buttonSays,
  fallsSilent,
  isPlaying,
  listeningTest,
  refusalNotice,
} from "./support/wiretap.mjs";

// The browser's own steps, and the ways in which it can refuse a press.
const changes = { running: ["suspend", "close"], suspended: ["resume", "close"], closed: [] };
const refusals = { running: [], suspended: ["reject", "ignore"], closed: ["throw", "ignore"] };

// The steps that lead to each situation, and the state that they leave the audio in.
const situations = [
  [[], "running"],
  [["suspend"], "suspended"],
  [["close"], "closed"],
  [["press"], "suspended"],
  [["press", "close"], "closed"],
  [["press", "reject"], "suspended"],
];

async function pressRefused(page, how) {
  await page.refuse(how);
  await page.click("Listen");
  await eventually("it says why", () => page.shows(refusalNotice));
  await page.refuse(null);
  await page.dismissNotice();
}

// Takes one step, checks the page, and returns what should now be so.
async function take(page, step, { isWanted, isHeard }) {
  const wasMuted = !isWanted;
  await page.forgetReadings();
  if (step === "press") {
    await page.click(isHeard ? "Mute" : "Listen");
    isWanted = isHeard = !isHeard;
  } else if (["suspend", "resume", "close"].includes(step)) {
    await page.unasked(step);
    isHeard = isWanted && step === "resume";
  } else {
    await pressRefused(page, step);
    isWanted = true;
  }

  await buttonSays(page, isHeard ? "Mute" : "Listen");
  if (isHeard) {
    await isPlaying(page);
  } else {
    // Audio that resumes during Mute is given time to make a sound.
    await fallsSilent(page, step === "resume" ? 1 : 0.2);
    assert.equal(await page.label(), "Listen");
    if (wasMuted) assert.ok(await page.run(() => readings.every((it) => it.left + it.right === 0)));
  }
  assert.equal(await page.notices(), "");
  return { isWanted, isHeard };
}

listeningTest("the button and the sound agree, whoever does what", async (page) => {
  let expected = { isWanted: true, isHeard: true };
  for (const [path, state] of situations) {
    for (const last of ["press", ...changes[state], ...refusals[state]]) {
      try {
        for (const step of [...path, last]) expected = await take(page, step, expected);
        if (!expected.isHeard) expected = await take(page, "press", expected);
      } catch (cause) {
        throw new Error(`With ${[...path, last].join(", ")}: ${cause.message}`, { cause });
      }
    }
  }
});

listeningTest("when the audio is suspended, the weather goes on until Listen", async (page) => {
  await page.unasked("suspend");
  await buttonSays(page, "Listen");
  const before = await page.spinCaption();
  await eventually("the countdown goes on", async () => (await page.spinCaption()) !== before);
  await page.click("Listen");
  await isPlaying(page);
});

listeningTest("an unanswered press leaves Listen on show, to be tried again", async (page) => {
  await page.unasked("suspend");
  await page.refuse("ignore");
  await buttonSays(page, "Listen");
  await page.click("Listen");
  await eventually("it says why", async () => {
    assert.equal(await page.label(), "Listen");
    return page.shows(refusalNotice);
  });
  assert.ok(await page.isSilent());
  await page.refuse(null);
  await page.click("Listen");
  await isPlaying(page);
});

listeningTest("a stop that the page missed shows when the tab is looked at", async (page) => {
  await page.run(() => ((isNewsHeld = true), unasked("suspend")));
  await page.run(() => document.dispatchEvent(new Event("visibilitychange")));
  await buttonSays(page, "Listen");
  await page.run(() => (isNewsHeld = false));
  await page.click("Listen");
  await isPlaying(page);
});

listeningTest("a close at an awkward moment is like any other", async (page) => {
  const moments = [
    // A cue is on its way to the synthesizer.
    () => {
      unasked("close");
      document.querySelector('[aria-label="Skip to wind"]').click();
    },
    // A synthesizer is being made.
    async () => {
      await unasked("suspend");
      await new Promise((resolve) => setTimeout(resolve, 100));
      const context = contexts.at(-1);
      unasked("resume");
      await new Promise((resolve) => context.addEventListener("statechange", resolve));
      await unasked("close");
    },
  ];

  for (const moment of moments) {
    await page.run(moment);
    await buttonSays(page, "Listen");
    await page.click("Listen");
    await isPlaying(page);
    assert.equal(await page.notices(), "");
  }
});

// Some browsers start audio only during a click.
listeningTest("each press asks at once, even while another is unanswered", async (page) => {
  await page.unasked("suspend");
  await page.refuse("ignore");
  await buttonSays(page, "Listen");
  await page.click("Listen", "Listen");
  await page.refuse(null);
  const isAskedInClick = await page.run(() => {
    const context = contexts.at(-1);
    const { resume } = context;
    let isAsked = false;
    context.resume = () => ((isAsked = true), resume.call(context));
    document.querySelector(".listen button").click();
    return isAsked;
  });
  assert.ok(isAskedInClick);
  await isPlaying(page);
  await page.record(2);
  assert.equal(await page.notices(), "");
});
