#!/usr/bin/env python3
"""Copies and opens links in the built page, which is served from a folder below its site's top."""
import os
import pathlib
import shutil
import signal
import sys
import tempfile
import unittest

sys.dont_write_bytecode = True

from ear.browser import open_site

FOLDER = "games/clapper/"
USUAL_DAY = {
    "version": 2,
    "seed": 1,
    "dares": {
        "muddle": ["wren_wolf", "bram_fire", "osk_flood"],
        "rumor": {"alarm": "horn", "errand": "bram_dinner"},
        "secret": "marta_funeral",
    },
    "moves": [],
}

VISITOR = """
async function until(find) {
  for (const end = performance.now() + 20000; performance.now() < end; ) {
    const found = find();
    if (found) return found;
    await new Promise(requestAnimationFrame);
  }
  throw new Error(`${find} found nothing`);
}

const button = (label) =>
  until(() => [...document.querySelectorAll("button")].find((one) => one.textContent === label));

window.copyLink = async (isAllowed) => {
  let link = null;
  navigator.clipboard.writeText = async (text) => {
    if (!isAllowed) throw new DOMException("Refused", "NotAllowedError");
    link = text;
  };
  document.execCommand = () => false;
  (await button("Copy a link to this day")).click();
  const toast = await until(() => document.querySelector(".toast"));
  const words = [...toast.childNodes].filter((part) => part.nodeName !== "BUTTON");
  const notice = words.map((part) => part.textContent).join("");
  return { link, notice, save: JSON.parse(localStorage.clapper) };
};

window.look = async () => {
  await button("Try this day again");
  await until(() => !location.href.includes("#"));
  const pictures = [document.querySelector("image"), document.querySelector("link[rel=icon]")];
  const replies = await Promise.all(pictures.map((one) => fetch(one.getAttribute("href"))));
  return {
    address: location.href,
    save: JSON.parse(localStorage.clapper),
    pictures: replies.map((reply) => reply.status),
  };
};
"""


class Links(unittest.TestCase):
    def test_a_link_leads_to_the_same_day_wherever_the_page_is(self):
        for path in [FOLDER, FOLDER + "index.html", FOLDER + "?from=a%20friend"]:
            with self.subTest(path):
                page = site.address + path
                played = USUAL_DAY | {"moves": [{"walk": "inn"}]}
                mine = site.evaluate(played, VISITOR, "copyLink(true)", page)
                self.assertEqual((mine["notice"], mine["save"]), ("The link is copied.", played))
                self.assertTrue(mine["link"].startswith(page + "#"), mine["link"])

                friend = site.evaluate(None, VISITOR, "look()", mine["link"])
                self.assertEqual(
                    friend, {"address": page, "save": USUAL_DAY, "pictures": [200, 200]}
                )

    def test_the_page_says_if_the_browser_will_not_copy(self):
        mine = site.evaluate(USUAL_DAY, VISITOR, "copyLink(false)", site.address + FOLDER)
        self.assertEqual(
            mine, {"link": None, "notice": "This browser wouldn't copy it.", "save": USUAL_DAY}
        )


if __name__ == "__main__":
    # If Chromium hangs, stop as Ctrl-C would.
    signal.signal(signal.SIGALRM, signal.default_int_handler)
    signal.alarm(180)
    with tempfile.TemporaryDirectory() as top:
        shutil.copytree(os.environ["SITE"], pathlib.Path(top, FOLDER))
        with open_site(top) as site:
            unittest.main()
