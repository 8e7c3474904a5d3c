// Opens the built page, works its controls and reads what it shows. wiretap.mjs adds hearing.
import { setTimeout as sleep } from "node:timers/promises";
import { openTab } from "./chromium.mjs";

// The limit is generous, so that a busy machine only makes a test slower.
export async function eventually(what, condition) {
  const deadline = Date.now() + 45_000;
  while (!(await condition())) {
    if (Date.now() > deadline) throw new Error(`Gave up waiting until ${what}.`);
    await sleep(50);
  }
}

// `preload` runs in the tab before the page does.
export async function openPage(context, preload = () => {}) {
  const tab = await openTab(context, preload);
  await eventually("the page loads", () => tab.run(() => !!document.querySelector(".listen")));

  return {
    ...tab,

    // Several clicks come with no wait between them, but for the page to redraw.
    click: (...labels) =>
      tab.run(async (labels) => {
        for (const label of labels) {
          const buttons = [...document.querySelectorAll("button")];
          buttons.find((button) => (button.ariaLabel ?? button.textContent) === label).click();
          await new Promise((resolve) => setTimeout(resolve));
        }
      }, labels),

    slide: (label, value) =>
      tab.run((label, value) => {
        const slider = document.querySelector(`[aria-label="${label}"]`);
        slider.value = value;
        slider.dispatchEvent(new Event("input", { bubbles: true }));
      }, label, value),

    shows: (text) => tab.run((text) => document.body.innerText.includes(text), text),

    notices: () =>
      tab.run(() => [...document.querySelectorAll(".toast")].map((it) => it.textContent).join()),

    async dismissNotice() {
      await tab.run(() => document.querySelector(".toast button").click());
      await eventually("the notice goes", async () => !(await this.notices()));
    },

    spinCaption: () => tab.run(() => document.querySelector("#spin-caption").textContent),

    gutterWater: () => tab.run(() => parseInt(document.querySelector(".gauge dd").textContent)),

    // The roof's drips so far, which the scene numbers from zero.
    dripsSeen: () =>
      tab.run(() => {
        const latest = [...document.querySelectorAll("#roof-gutter .drip")].at(-1);
        return latest ? Number(latest.dataset.number) + 1 : 0;
      }),
  };
}

export const guttersEmpty = (page) =>
  eventually("the gutters empty", async () => (await page.gutterWater()) === 0);
