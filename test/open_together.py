#!/usr/bin/env -S python3 -B
"""Four friends' links that are opened at once are all listed, above the one that came before."""
import base64
import json
import time
import zlib

from chromium import Tab, chromium


def link(title):
    puzzle = {"title": title, "request": "Put the hens on the left.", "readers": ["wizard"],
              "tests": "dhdh-hhdd.ddh-hdd", "shown": 2, "par": 1}
    body = base64.urlsafe_b64encode(json.dumps(puzzle).encode()).rstrip(b"=")
    return f"/puzzles/sent#{body.decode()}.{zlib.crc32(body)}"


with chromium() as browser:
    for attempt in range(1, 11):
        profile = browser.new_profile()
        first = Tab(browser, profile)
        first.visit(link("Old"))

        tabs = [Tab(browser, profile) for _ in range(4)]
        for tab, title in zip(tabs, "ABCD"):
            tab.start_loading(link(title))
        for tab in tabs:
            tab.wait_for(".spellbook")
        time.sleep(1)
        for tab in tabs + [first]:
            tab.close()

        last = Tab(browser, profile)
        last.visit("/puzzles/hens")
        last.click("[aria-label=Puzzles]")
        last.wait_for(".friends")
        titles = last.run("[...document.querySelectorAll('.friends a > [dir]')].map(it => it.textContent)")
        last.close()
        assert sorted(titles[:4]) + titles[4:] == ["A", "B", "C", "D", "Old"], f"try {attempt} listed {titles}"
