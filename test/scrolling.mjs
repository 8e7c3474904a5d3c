#!/usr/bin/env node
// However a finger scrolls the built page, and from whichever control, it changes nothing.
import assert from "node:assert/strict";
import { test } from "node:test";
import { setTimeout as sleep } from "node:timers/promises";
import { openPage } from "./support/page.mjs";

const limit = { timeout: 120_000 };

// Runs in the page. It notes all that a touch could change, at every frame and after every event.
function watchSettings() {
  window.controls = [...document.querySelectorAll("input, select, button")];
  window.seen = new Set();
  window.look = () =>
    seen.add(JSON.stringify([
      controls.map((it) => [it.value, it.disabled, it.ariaDisabled, it.ariaPressed]).join(),
      { ...localStorage },
    ]));
  const eachFrame = () => (look(), requestAnimationFrame(eachFrame));
  eachFrame();
  new MutationObserver(look).observe(document.body, { subtree: true, attributes: true });

  // Every control can then be scrolled both ways from the middle of the screen.
  document.body.style.paddingBlock = "100vh";
}

async function openOnPhone(context) {
  const page = await openPage(context);
  const phone = { width: 390, height: 800, deviceScaleFactor: 1, mobile: true };
  await page.command("Emulation.setDeviceMetricsOverride", phone);
  await page.command("Emulation.setTouchEmulationEnabled", { enabled: true, maxTouchPoints: 2 });

  // No spin comes by itself during the test.
  await page.slide("Length of sun", 30);
  await page.run(watchSettings);

  return {
    ...page,

    touch: (type, ...touchPoints) =>
      page.command("Input.dispatchTouchEvent", { type, touchPoints }),

    indexOf: (name) => page.run((name) => controls.findIndex((it) => it.ariaLabel === name), name),

    // Brings a control to the middle of the screen, and returns a point some way along it.
    reach: (index, place) =>
      page.run(async (index, place) => {
        controls[index].scrollIntoView({ block: "center" });
        await new Promise((drawn) => requestAnimationFrame(() => requestAnimationFrame(drawn)));
        seen.clear();
        look();
        const { x, y, width, height } = controls[index].getBoundingClientRect();
        return { x: Math.round(x + place * width), y: Math.round(y + height / 2) };
      }, index, place),

    // The finger stops before it lifts, so that the page doesn't coast.
    async follow({ x, y }, path) {
      await this.touch("touchStart", { x, y });
      for (const [dx, dy] of path) await this.touch("touchMove", { x: x + dx, y: y + dy });
      await sleep(120);
      await this.touch("touchEnd");
    },

    top: () => page.run(() => scrollY),

    hasChanged: () => page.run(() => look().size > 1),
  };
}

const straight = (dx, dy) => [0.25, 0.5, 0.75, 1].map((part) => [dx * part, dy * part]);

const scrolls = {
  "straight up": straight(0, -200),
  "down and to the right": straight(24, 200),
  "at a steep slant": straight(-72, -80),
  "only just": [[0, -8], [0, -17], [0, -24]],
  "after a wobble": [[-5, 0], [-11, 1], [-11, -14], [-11, -120]],
  "and then sideways": [[0, 40], [-40, 40], [-90, 40]],
};

// One slider of each kind gets every way of scrolling, and the other controls take them in turn.
const kinds = ["Volume", "Storm after sun", "Length of wind"];

test("a scroll from any control changes nothing", limit, async (context) => {
  const page = await openOnPhone(context);
  const names = await page.run(() => controls.map((it) => it.ariaLabel ?? it.textContent));
  const ways = Object.entries(scrolls);
  for (const [index, name] of names.entries()) {
    for (const [way, path] of kinds.includes(name) ? ways : [ways[index % ways.length]]) {
      const point = await page.reach(index, 0.6);
      const top = await page.top();
      await page.follow(point, path);
      assert.notEqual(await page.top(), top, `${name} didn't scroll ${way}.`);
      assert.ok(!(await page.hasChanged()), `Scrolling ${way} from ${name} changed something.`);
    }
  }
});

test("after a scroll, a slider takes a tap, a drag and a key", limit, async (context) => {
  const page = await openOnPhone(context);
  for (const name of kinds) {
    const index = await page.indexOf(name);
    const share = () =>
      page.run((at) => {
        const { value, min, max } = controls[at];
        return (value - min) / (max - min);
      }, index);
    const scroll = async () => page.follow(await page.reach(index, 0.5), straight(0, -80));

    await scroll();
    await page.follow(await page.reach(index, 0.98), []);
    assert.equal(await share(), 1);

    // A drag shows as it goes, and may then stray up or down.
    const { x, y } = await page.reach(index, 0.6);
    await page.touch("touchStart", { x, y });
    await page.touch("touchMove", { x: x - 20, y });
    await page.touch("touchMove", { x: x - 21, y: y - 60 });
    assert.ok((await share()) < 0.6);
    await page.touch("touchEnd");

    await scroll();
    await page.run((at) => controls[at].focus(), index);
    const end = { key: "End", windowsVirtualKeyCode: 35 };
    await page.command("Input.dispatchKeyEvent", { type: "rawKeyDown", ...end });
    assert.equal(await share(), 1);
  }
});

test("a finger that lands as the page moves changes nothing", limit, async (context) => {
  const page = await openOnPhone(context);
  const index = await page.indexOf("Length of wind");

  // The slider is made tall, so that it's still under the finger wherever the page has got to.
  await page.run((at) => (controls[at].style.height = "8000px"), index);
  const { x, y } = await page.reach(index, 0.6);
  const margin = { x: 5, id: 1 };

  // A second finger comes down in the middle of a scroll.
  await page.touch("touchStart", { ...margin, y });
  for (const up of [30, 60]) await page.touch("touchMove", { ...margin, y: y - up });
  await page.touch("touchStart", { ...margin, y: y - 60 }, { x, y, id: 2 });
  await sleep(120);
  await page.touch("touchEnd");
  assert.ok(!(await page.hasChanged()), "The second finger changed something.");

  // A finger stops the page as it coasts. The flick is timed, so a busy machine can't slow it.
  await page.reach(index, 0.6);
  const start = Date.now() / 1000;
  const flick = (type, step, ...touchPoints) =>
    page.command("Input.dispatchTouchEvent", { type, touchPoints, timestamp: start + step / 60 });
  await flick("touchStart", 0, { ...margin, y: 700 });
  for (let step = 1; step <= 6; step++) {
    await flick("touchMove", step, { ...margin, y: 700 - 80 * step });
  }
  await flick("touchEnd", 6);
  await sleep(100);
  await page.follow({ x, y }, []);
  assert.ok(!(await page.hasChanged()), "Stopping the page changed something.");
});
