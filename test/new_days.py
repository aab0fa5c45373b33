#!/usr/bin/env python3
"""Begins new days in the built page, and checks that each opens within a second."""
import os
import sys

sys.dont_write_bytecode = True

from driver.browser import open_site

# A day has opened once its dares are drawn. The first takes longest, as it has to make the deck.
STOPWATCH = """
const dares = () => document.querySelector(".dares")?.textContent;

window.timeNewDays = async (count) => {
  const times = [];
  while (times.length < count) {
    await press("New day");
    const [yes, earlier, start] = [await waitForButton("Start again"), dares(), performance.now()];
    yes.click();
    await until(() => dares() !== earlier);
    await nextFrame();
    times.push(performance.now() - start);
  }
  return times;
};
"""

if __name__ == "__main__":
    with open_site(os.environ["SITE"], time_limit=120) as site:
        slowest = max(site.reset_and_visit({"seed": 1}, STOPWATCH, "timeNewDays(50)"))
    print(f"The slowest of 50 new days took {slowest:.0f} ms.")
    sys.exit(0 if slowest < 1000 else 1)
