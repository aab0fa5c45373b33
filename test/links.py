#!/usr/bin/env python3
"""Copies and opens links in the built page, which is served from a folder below its site's top."""
import os
import pathlib
import shutil
import sys
import tempfile
import unittest

sys.dont_write_bytecode = True

from driver.browser import open_site
from driver.moves import TO_THE_CHAPEL

FOLDER = "games/clapper/"
USUAL_DAY = {
    "version": 2,
    "seed": 1,
    "dares": {
        "muddle": ["wren_wolf", "bram_fire", "osk_flood"],
        "rumor": {"alarm": "horn", "errand": "bram_dinner"},
        "secret": "marta_funeral",
    },
    "moves": [],
}
WAY_HOME = TO_THE_CHAPEL + [{"strike": ["chapel_bell", 1]}, "stay_for_good"]
COPY_LINK = "Copy a link to this day"

VISITOR = """
window.copyWith = async (label, isAllowed) => {
  let copied = null;
  navigator.clipboard.writeText = async (text) => {
    if (!isAllowed) throw new DOMException("Refused", "NotAllowedError");
    copied = text;
  };
  document.execCommand = () => false;
  await press(label);
  const toast = await until(() => document.querySelector(".toast"));
  const words = [...toast.childNodes].filter((part) => part.nodeName !== "BUTTON");
  const notice = words.map((part) => part.textContent).join("");
  return { copied, notice, save: JSON.parse(localStorage.clapper) };
};

window.look = async () => {
  await waitForButton("Try this day again");
  await until(() => !location.href.includes("#"));
  const pictures = [document.querySelector("image"), document.querySelector("link[rel=icon]")];
  const replies = await Promise.all(pictures.map((one) => fetch(one.getAttribute("href"))));
  return {
    address: location.href,
    save: JSON.parse(localStorage.clapper),
    pictures: replies.map((reply) => reply.status),
  };
};
"""


class Links(unittest.TestCase):
    def test_a_link_leads_to_the_same_day_wherever_the_page_is(self):
        for path in [FOLDER, FOLDER + "index.html", FOLDER + "?from=a%20friend"]:
            with self.subTest(path):
                page = site.address + path
                played = USUAL_DAY | {"moves": [{"walk": "inn"}]}
                mine = site.reset_and_visit(played, VISITOR, f"copyWith({COPY_LINK!r}, true)", page)
                self.assertEqual((mine["notice"], mine["save"]), ("The link is copied.", played))
                self.assertTrue(mine["copied"].startswith(page + "#"), mine["copied"])

                friend = site.reset_and_visit(None, VISITOR, "look()", mine["copied"])
                self.assertEqual(
                    friend, {"address": page, "save": USUAL_DAY, "pictures": [200, 200]}
                )

    def test_the_page_says_if_the_browser_will_not_copy(self):
        at_home = USUAL_DAY | {"moves": WAY_HOME}
        for save, label in [(USUAL_DAY, COPY_LINK), (at_home, "Copy the tale")]:
            with self.subTest(label):
                steps = f"copyWith({label!r}, false)"
                mine = site.reset_and_visit(save, VISITOR, steps, site.address + FOLDER)
                self.assertEqual(
                    mine, {"copied": None, "notice": "This browser wouldn't copy it.", "save": save}
                )


if __name__ == "__main__":
    with tempfile.TemporaryDirectory() as top:
        shutil.copytree(os.environ["SITE"], pathlib.Path(top, FOLDER))
        with open_site(top, time_limit=180) as site:
            unittest.main()
