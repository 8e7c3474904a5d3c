// Meddles with the page's timers and its clock.
import { setTimeout as sleep } from "node:timers/promises";

// A silent tab that's hidden may go a minute between timers, so it can wake before they do.
export async function holdTimers(page) {
  await page.run(() => {
    const { setTimeout } = window;
    const held = [];
    window.setTimeout = (run, ms, ...rest) => {
      if (ms > 50) return -held.push(run);
      return setTimeout(run, ms, ...rest);
    };
    window.releaseTimers = () => ((window.setTimeout = setTimeout), held.forEach((run) => run()));
  });
  await sleep(500);
}

export const skipAhead = (page, seconds) =>
  page.run((seconds) => {
    const now = performance.now.bind(performance);
    performance.now = () => now() + 1000 * seconds;
  }, seconds);
