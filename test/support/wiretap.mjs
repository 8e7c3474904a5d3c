// Measures what the page sends to the speakers, for the scripts that listen.
import assert from "node:assert/strict";
import { test } from "node:test";
import { setTimeout as sleep } from "node:timers/promises";
import { eventually, openPage } from "./page.mjs";

// Runs in the page. It puts a meter in front of the speakers, and a probe on each synthesizer. It
// also lets a test play the browser's part in stopping and starting the audio.
function wiretap() {
  const { AudioContext, AudioWorkletNode } = window;
  window.readings = [];
  window.probes = [];
  window.contexts = [];
  window.refusal = null;
  window.isNewsHeld = false;
  window.unasked = (change) => AudioContext.prototype[change].call(contexts.at(-1));

  const refused = () => new DOMException("The audio is in use.", "NotAllowedError");

  window.AudioContext = class extends AudioContext {
    destination = new GainNode(this);

    constructor(options) {
      if (refusal === "throw") throw refused();
      super(options);
      if (refusal) super.suspend();
      contexts.push(this);
      this.addEventListener("statechange", (event) => {
        if (this.state !== "running") this.meter?.port.postMessage("stopped");
        if (isNewsHeld) event.stopImmediatePropagation();
      });
      this.destination.connect(super.destination);
      this.audioWorklet?.addModule("/meter.js").then(() => {
        this.meter = new AudioWorkletNode(this, "meter");
        this.meter.port.onmessage = ({ data }) => readings.push(data);
        this.destination.connect(this.meter).connect(super.destination);
      });
    }

    resume() {
      if (refusal === "ignore") return new Promise(() => {});
      return refusal ? Promise.reject(refused()) : super.resume();
    }
  };

  window.AudioWorkletNode = class extends AudioWorkletNode {
    constructor(context, ...rest) {
      super(context, ...rest);
      probes.push(this.connect(new AnalyserNode(context)));
    }
  };
}

export async function openTappedPage(context) {
  const tab = await openPage(context, wiretap);

  return {
    ...tab,

    label: () => tab.run(() => document.querySelector(".listen button").textContent),

    // Has the browser "suspend", "resume" or "close" the audio.
    unasked: (change) => tab.run((change) => unasked(change), change),

    // The browser may "reject" a request to resume, "ignore" it, or "throw" at new audio too.
    refuse: (how) => tab.run((how) => (refusal = how), how),

    // A moment of storm, and then sun. That scares off the birds, and wets the gutters.
    shower: () =>
      tab.run(async () => {
        const gauge = document.querySelector(".gauge");
        document.querySelector('[aria-label="Skip to storm"]').click();
        await new Promise((wet) => new MutationObserver(wet).observe(gauge, { attributes: true }));
        document.querySelector('[aria-label="Skip to sun"]').click();
      }),

    // Counts the roof's drips so far. Unlike a gust or a chime, a drip is loud and soon over. In
    // twenty minutes of sound, each drip scored over 0.003 here, and nothing else reached 0.0003.
    // That was before the dove was back. Two of its songs at once have scored up to 0.002.
    async dripsHeard({ withDove = false } = {}) {
      const powers = await tab.run(() => readings.map((reading) => reading.barrel));
      const mean = (from, to) => powers.slice(from, to).reduce((a, b) => a + b) / (to - from);
      let drips = 0;
      for (let at = 6; at + 17 <= powers.length; at++) {
        const background = Math.max(mean(at - 6, at - 1), mean(at + 12, at + 17));
        if (mean(at, at + 3) - 2 * background > (withDove ? 0.0025 : 0.001)) {
          drips++;
          at += 15;
        }
      }
      return drips;
    },

    forgetReadings: () => tab.run(() => (readings.length = 0)),

    // The meter's next readings. The seconds are by the audio clock, which stops during Mute.
    async record(seconds) {
      const from = await tab.run(() => readings.length);
      const to = from + 100 * seconds;
      await eventually("the audio runs", () => tab.run((to) => readings.length >= to, to));
      return tab.run((from, to) => readings.slice(from, to), from, to);
    },

    // How loud the quieter ear is.
    async loudness(seconds = 0.5) {
      const heard = await this.record(seconds);
      const power = (ear) => heard.reduce((sum, reading) => sum + reading[ear], 0) / heard.length;
      return Math.sqrt(Math.min(power("left"), power("right")));
    },

    // Whether nothing reaches either speaker for a while.
    async isSilent(seconds = 1) {
      const from = await tab.run(() => readings.length);
      await sleep(1000 * seconds);
      const heard = await tab.run((from) => readings.slice(from), from);
      return heard.every(({ left, right }) => left + right < 1e-12);
    },

    // A probe keeps its last samples when its audio is closed.
    synthesizersPlaying: () =>
      tab.run(() => probes.filter((probe) => {
        if (probe.context.state === "closed") return false;
        const samples = new Float32Array(probe.fftSize);
        probe.getFloatTimeDomainData(samples);
        return samples.some((sample) => sample !== 0);
      }).length),
  };
}

// At the usual volume, sun is between these two, and a storm is above both.
export const audible = 0.002;
export const stormy = 0.07;

export const refusalNotice = "The browser is holding back the sound";

// The button has two seconds. They're timed in the page, so that a slow reply doesn't count.
export async function buttonSays(page, expected) {
  const label = await page.run(async (expected) => {
    const button = document.querySelector(".listen button");
    for (let waits = 0; waits < 40 && button.textContent !== expected; waits++) {
      await new Promise((resolve) => setTimeout(resolve, 50));
    }
    return button.textContent;
  }, expected);
  assert.equal(label, expected);
}

// These three wait for what they name. `seconds` is how long each try listens for.
export const soundComesOut = (page, seconds) =>
  eventually("sound comes out", async () => (await page.loudness(seconds)) > audible);

export const stormIsHeard = (page) =>
  eventually("the storm is heard", async () => (await page.loudness()) > stormy);

export const fallsSilent = (page, seconds) =>
  eventually("it's silent", () => page.isSilent(seconds));

export async function isPlaying(page) {
  await soundComesOut(page, 0.2);
  assert.equal(await page.label(), "Mute");
  assert.equal(await page.synthesizersPlaying(), 1);
}

// Each test begins with Listen, on wheels that keep sun or storm until it skips to another weather.
export function listeningTest(title, steps) {
  test(title, { timeout: 120_000 }, async (context) => {
    const page = await openTappedPage(context);
    await page.slide("Sun after sun", 100);
    await page.slide("Storm after storm", 100);
    assert.equal(await page.synthesizersPlaying(), 0);
    await page.click("Listen");
    await soundComesOut(page);
    await steps(page);
  });
}
