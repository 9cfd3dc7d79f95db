#!/usr/bin/env -S python3 -B
"""With forced colors, light or dark, whatever is chosen is as readable as the rest, and plainly
the chosen one. It's judged by the pixels that are drawn."""
import json

from chromium import Tab, chromium

DRAFT = {
    "spell": "dh-hd",
    "plan": {
        "shown": [["duck", "hen"] * 2 + ["duck"] * 8, ["hen"]],
        "readers": ["wizard", "bram"],
        "has_barn": True,
        "barn": {"kinds": ["duck"], "following": 1},
    },
}

CHOSEN = "[aria-pressed=true], [aria-selected=true]"

# Decodes a screenshot in the page, and gives each pixel's luminance as WCAG defines it.
LUMINANCES = """async png => {
  const bytes = Uint8Array.from(atob(png), letter => letter.charCodeAt(0))
  const picture = await createImageBitmap(new Blob([bytes]))
  const pen = new OffscreenCanvas(picture.width, picture.height).getContext("2d")
  pen.drawImage(picture, 0, 0)
  const { data } = pen.getImageData(0, 0, picture.width, picture.height)
  const linear = byte => byte <= 10 ? byte / 3294.6 : ((byte / 255 + 0.055) / 1.055) ** 2.4
  return Array.from({ length: data.length / 4 }, (_, at) =>
    0.2126 * linear(data[4 * at]) + 0.7152 * linear(data[4 * at + 1]) + 0.0722 * linear(data[4 * at + 2]))
}"""

# The box of each piece of text and each icon in what matches a selector.
WRITING = """selector => [...document.querySelectorAll(selector)].flatMap(element => {
  const found = [...element.querySelectorAll("svg[stroke=currentColor]")]
    .map(icon => ["icon", icon.getBoundingClientRect().toJSON()])
  const texts = document.createTreeWalker(element, NodeFilter.SHOW_TEXT)
  while (texts.nextNode()) {
    const range = new Range()
    range.selectNode(texts.currentNode)
    if (texts.currentNode.data.trim()) found.push([texts.currentNode.data, range.getBoundingClientRect().toJSON()])
  }
  return found
})"""


def luminances(tab, box):
    clip = {side: box[side] for side in ("x", "y", "width", "height")}
    png = tab.call("Page.captureScreenshot", clip={**clip, "scale": 2})["data"]
    return tab.run(f"({LUMINANCES})('{png}')")


def contrast(one, other):
    return (max(one, other) + 0.05) / (min(one, other) + 0.05)


def contrasts(tab, selector):
    found = []
    for text, box in tab.run(f"({WRITING})({json.dumps(selector)})"):
        pixels = luminances(tab, box)
        found.append((text, contrast(min(pixels), max(pixels))))
    return found


def expect_readable(tab, selector, texts):
    found = contrasts(tab, selector)
    assert sorted(text for text, _ in found) == sorted(texts), f"{selector} has {found}"
    assert all(ratio >= 7 for _, ratio in found), f"{selector} can't be read: {found}"


def expect_every_choice_to_show(tab):
    """Each chosen thing is compared with itself, as it's drawn when it isn't chosen."""
    count = tab.run(f"(window.chosen = [...document.querySelectorAll('{CHOSEN}')]).length")
    assert count > 0, "nothing is chosen"
    for index in range(count):
        tab.run(f"window.it = chosen[{index}]; it.toggleAttribute('data-measured')")
        name, box = tab.run("[it.ariaLabel ?? it.textContent, it.getBoundingClientRect().toJSON()]")
        state = tab.run("it.ariaPressed ? 'ariaPressed' : 'ariaSelected'")
        looks = []
        for is_chosen in ["false", "true"]:
            tab.run(f"it.{state} = '{is_chosen}'; it.getAnimations().forEach(fade => fade.finish())")
            looks.append((luminances(tab, box), contrasts(tab, "[data-measured]")))
        tab.run("it.toggleAttribute('data-measured')")

        (plain_pixels, plain_texts), (pixels, texts) = looks
        for (text, ratio), (_, plain_ratio) in zip(texts, plain_texts):
            assert ratio >= max(4.5, 0.9 * plain_ratio), f"{text} has {ratio:.1f}, and not {plain_ratio:.1f}"

        # At least as much has to stand out as a frame of 2 pixels would. A pixel is drawn as four.
        changed = sum(contrast(*pair) >= 3 for pair in zip(pixels, plain_pixels)) / 4
        assert changed >= 4 * (box["width"] + box["height"]), f"{name} doesn't look chosen"


def open_tab(browser, palette):
    tab = Tab(browser, browser.new_profile())
    tab.call("Emulation.setDeviceMetricsOverride", width=1280, height=1600, deviceScaleFactor=1, mobile=False)
    media = {"forced-colors": "active", "prefers-color-scheme": palette, "prefers-reduced-motion": "reduce"}
    tab.call("Emulation.setEmulatedMedia", features=[{"name": name, "value": media[name]} for name in media])
    return tab


with chromium() as browser:
    for palette in ["light", "dark"]:
        print(palette)
        tab = open_tab(browser, palette)
        tab.visit("/puzzles/moose")
        expect_readable(tab, ".trial[aria-pressed=true]", ["1", "icon", "12×"])
        expect_readable(tab, "[aria-selected=true]", ["Pip"])
        expect_every_choice_to_show(tab)
        tab.click(".cast")
        tab.click("[role=tab]")
        expect_every_choice_to_show(tab)

        tab.run(f"localStorage.puzzle_draft = {json.dumps(json.dumps(DRAFT))}")
        tab.visit("/puzzles/new")
        tab.wait_for(".trial")
        expect_readable(tab, ".animals[aria-pressed=true]", ["8×"])
        expect_readable(tab, ".trial[aria-pressed=true]", ["1", "8×", "icon", "10×"])
        tab.click(".cast")
        expect_every_choice_to_show(tab)

        # The chosen row and the chosen side of a charm are now empty, and say so in words.
        tab.click(".shown header button")
        tab.click(".add")
        expect_every_choice_to_show(tab)

        tab.visit("/field")
        expect_every_choice_to_show(tab)
