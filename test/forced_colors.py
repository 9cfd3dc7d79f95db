#!/usr/bin/env -S python3 -B
"""With forced colors, light or dark, what's chosen can be read. It's judged by the pixels drawn."""
import json

from chromium import Tab, chromium

DRAFT = {
    "spell": "dh-hd",
    "plan": {"shown": [["duck", "hen"] * 2 + ["duck"] * 8, ["hen"]]},
}

# Decodes a screenshot in the page, and gives each pixel's luminance as WCAG defines it.
LUMINANCES = """async png => {
  const bytes = Uint8Array.from(atob(png), letter => letter.charCodeAt(0))
  const picture = await createImageBitmap(new Blob([bytes]))
  const pen = new OffscreenCanvas(picture.width, picture.height).getContext("2d")
  pen.drawImage(picture, 0, 0)
  const { data } = pen.getImageData(0, 0, picture.width, picture.height)
  const linear = byte => byte <= 10 ? byte / 3294.6 : ((byte / 255 + 0.055) / 1.055) ** 2.4
  return Array.from({ length: data.length / 4 }, (_, at) =>
    0.2126 * linear(data[4 * at]) + 0.7152 * linear(data[4 * at + 1]) + 0.0722 * linear(data[4 * at + 2]))
}"""

# The box of each piece of text and each icon in what matches a selector.
WRITING = """selector => [...document.querySelectorAll(selector)].flatMap(element => {
  const found = [...element.querySelectorAll("svg[stroke=currentColor]")]
    .map(icon => ["icon", icon.getBoundingClientRect().toJSON()])
  const texts = document.createTreeWalker(element, NodeFilter.SHOW_TEXT)
  while (texts.nextNode()) {
    const range = new Range()
    range.selectNode(texts.currentNode)
    if (texts.currentNode.data.trim()) found.push([texts.currentNode.data, range.getBoundingClientRect().toJSON()])
  }
  return found
})"""


def luminances(tab, box):
    clip = {side: box[side] for side in ("x", "y", "width", "height")}
    png = tab.call("Page.captureScreenshot", clip={**clip, "scale": 2})["data"]
    return tab.run(f"({LUMINANCES})('{png}')")


def contrast(one, other):
    return (max(one, other) + 0.05) / (min(one, other) + 0.05)


def contrasts(tab, selector):
    found = []
    for text, box in tab.run(f"({WRITING})({json.dumps(selector)})"):
        pixels = luminances(tab, box)
        found.append((text, contrast(min(pixels), max(pixels))))
    return found


def expect_readable(tab, selector, texts):
    found = contrasts(tab, selector)
    assert sorted(text for text, _ in found) == sorted(texts), f"{selector} has {found}"
    assert all(ratio >= 7 for _, ratio in found), f"{selector} can't be read: {found}"


def open_tab(browser, palette):
    tab = Tab(browser, browser.new_profile())
    tab.call("Emulation.setDeviceMetricsOverride", width=1280, height=1600, deviceScaleFactor=1, mobile=False)
    media = {"forced-colors": "active", "prefers-color-scheme": palette, "prefers-reduced-motion": "reduce"}
    tab.call("Emulation.setEmulatedMedia", features=[{"name": name, "value": media[name]} for name in media])
    return tab


with chromium() as browser:
    for palette in ["light", "dark"]:
        print(palette)
        tab = open_tab(browser, palette)
        tab.visit("/puzzles/moose")
        expect_readable(tab, ".trial[aria-pressed=true]", ["1", "icon", "12×"])
        expect_readable(tab, "[aria-selected=true]", ["Pip"])

        tab.run(f"localStorage.puzzle_draft = {json.dumps(json.dumps(DRAFT))}")
        tab.visit("/puzzles/new")
        tab.wait_for(".trial")
        expect_readable(tab, ".animals[aria-pressed=true]", ["8×"])
        expect_readable(tab, ".trial[aria-pressed=true]", ["1", "8×", "icon", "10×"])
