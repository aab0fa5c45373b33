#!/usr/bin/env python3
"""Opens tabs of the built page together, in a browser with no save, and looks for a lost link.

Only real tabs show this, since each hears of another's save a little late.
"""
import itertools
import json
import os
import sys
import time
import unittest

sys.dont_write_bytecode = True

from driver.browser import open_site

PLAIN = ""
USUAL = "#day=2.1.wren_wolf.bram_fire.osk_flood.horn.bram_dinner.marta_funeral.end"
OTHER = "#day=1.987656102.end"
SEEDS = {USUAL: 1, OTHER: 987656102}

HAS_DAY = "document.querySelector('#here') !== null"
IS_ASKING = "document.querySelector('dialog')?.textContent.includes('Give up on this day?') ?? false"

# Another tab's save comes between two tasks. This stores one as soon as it can after the page has
# next called a method, and returns what's kept once the page has had time to write over it.
RIVAL = """
const pause = (ms) => new Promise((resume) => setTimeout(resume, ms));

window.saveAfter = (owner, method, save) => new Promise((resolve) => {
  const original = owner[method];
  owner[method] = function (...args) {
    owner[method] = original;
    setTimeout(async () => {
      const isFirst = localStorage.clapper === before;
      localStorage.clapper = save;
      await pause(1000);
      resolve({ isFirst, kept: localStorage.clapper });
    });
    return original.apply(this, args);
  };
  const before = localStorage.clapper;
});
"""
READING, DRAWING = "Storage.prototype, 'getItem'", "Crypto.prototype, 'getRandomValues'"
SAVES = ['{"seed":7,"moves":[{"walk":"inn"}]}', "not a game"]


def becomes_true(condition):
    end = time.monotonic() + 20
    while not condition():
        if time.monotonic() > end:
            return False
        time.sleep(0.05)
    return True


class FirstVisits(unittest.TestCase):
    def open_together(self, fragments, gap):
        """Each link's day has to be kept or asked about, and a yes has to keep it."""
        profile = site.call("Target.createBrowserContext")
        try:
            tabs = [site.open_blank_tab(**profile)[1] for _ in fragments]
            for tab, fragment in zip(tabs, fragments):
                address = json.dumps(site.address + fragment)
                site.evaluate_in(tab, f"setTimeout(() => location = {address})")
                time.sleep(gap)
            for tab in tabs:
                site.wait_for_page(tab)
            self.expect_no_lost_link(dict(zip(tabs, fragments)))
        finally:
            site.call("Target.disposeBrowserContext", **profile)

    def expect_no_lost_link(self, tabs):
        def kept_seeds():
            return {site.evaluate_in(tab, "JSON.parse(localStorage.clapper).seed") for tab in tabs}

        # Once every tab has a day and they agree on the save, none has anything left to write.
        self.assertTrue(becomes_true(lambda: all(site.evaluate_in(tab, HAS_DAY) for tab in tabs)))
        self.assertTrue(becomes_true(lambda: len(kept_seeds()) == 1))
        links = {tab: SEEDS[fragment] for tab, fragment in tabs.items() if fragment in SEEDS}
        unkept = [tab for tab, seed in links.items() if kept_seeds() != {seed}]
        for tab in unkept:
            is_asking = becomes_true(lambda: site.evaluate_in(tab, IS_ASKING))
            self.assertTrue(is_asking, "a link was lost")
        if unkept:
            site.evaluate_in(unkept[0], "press('Start again')")
            self.assertTrue(becomes_true(lambda: kept_seeds() == {links[unkept[0]]}))

    def test_a_link_beside_the_plain_address(self):
        for fragments in [(PLAIN, USUAL), (USUAL, PLAIN)]:
            for gap in [0, 0.05, 0.1]:
                with self.subTest(fragments=fragments, gap=gap):
                    self.open_together(fragments, gap)

    def test_two_links(self):
        for _ in range(3):
            with self.subTest():
                self.open_together((USUAL, OTHER), 0)

    def test_a_first_visit_gives_way_to_any_save_that_comes_while_it_loads(self):
        moments = [(PLAIN, READING), (PLAIN, DRAWING), (USUAL, READING), (USUAL[:-1], DRAWING)]
        for (fragment, moment), save in itertools.product(moments, SAVES):
            with self.subTest(fragment=fragment, moment=moment, save=save):
                script = RIVAL + f"window.outcome = saveAfter({moment}, {json.dumps(save)});"
                outcome = site.reset_and_visit(None, script, "outcome", site.address + fragment)
                self.assertEqual(outcome, {"isFirst": True, "kept": save})

    def test_a_new_day_gives_way_to_any_save_that_comes_while_it_is_drawn(self):
        for save in SAVES:
            with self.subTest(save):
                steps = f"""press("New day").then(() => {{
                  press("Start again");
                  return saveAfter({DRAWING}, {json.dumps(save)});
                }})"""
                outcome = site.reset_and_visit({"seed": 1}, RIVAL, steps)
                self.assertEqual(outcome, {"isFirst": True, "kept": save})

    def test_a_hop_while_a_new_day_is_drawn_is_not_taken_for_another_tabs(self):
        steps = """(async () => {
          await press("New day");
          await pause(600);
          setTimeout(() => press("Hop to the Inn"));
          await press("Start again");
          await pause(1000);
          return [JSON.parse(localStorage.clapper).version, document.querySelector(".toast")];
        })()"""
        self.assertEqual(site.reset_and_visit({"seed": 1}, RIVAL, steps), [2, None])


if __name__ == "__main__":
    with open_site(os.environ["SITE"], time_limit=400) as site:
        unittest.main()
