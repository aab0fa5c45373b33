#!/usr/bin/env python3
"""Begins new days in the built page, and checks that each opens within a second."""
import os
import signal
import sys

sys.dont_write_bytecode = True

from ear.browser import open_site

# A day has opened once its dares are drawn. The first takes longest, as it has to make the deck.
STOPWATCH = """
const frame = () => new Promise(requestAnimationFrame);
const dares = () => document.querySelector(".dares")?.textContent;

async function button(label) {
  for (;; await frame()) {
    const found = [...document.querySelectorAll("button")]
      .find((one) => (one.ariaLabel ?? one.textContent) === label);
    if (found) return found;
  }
}

window.timeNewDays = async (count) => {
  const times = [];
  while (times.length < count) {
    (await button("New day")).click();
    const [yes, earlier, start] = [await button("Start again"), dares(), performance.now()];
    yes.click();
    while (dares() === earlier) await frame();
    await frame();
    times.push(performance.now() - start);
  }
  return times;
};
"""

if __name__ == "__main__":
    # If Chromium hangs, stop as Ctrl-C would.
    signal.signal(signal.SIGALRM, signal.default_int_handler)
    signal.alarm(120)
    with open_site(os.environ["SITE"]) as site:
        slowest = max(site.evaluate({"seed": 1}, STOPWATCH, "timeNewDays(50)"))
    print(f"The slowest of 50 new days took {slowest:.0f} ms.")
    sys.exit(0 if slowest < 1000 else 1)
