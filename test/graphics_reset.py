#!/usr/bin/env python3
"""The page looks and plays as before once the browser has lost its canvases and restored them."""
from chromium import expect, open_field

# Canvases are lost only if the GPU draws them. This one is in software.
GPU = ["--use-angle=swiftshader", "--ignore-gpu-blocklist", "--enable-gpu"]

# Where the tip of his hat is, in this window.
HAT = (500, 224)


def reset_graphics(tab):
    tab.ask("""window.restored = new Set()
        addEventListener('contextrestored', event => restored.add(event.target), true)""")
    tab.call("Browser.crashGpuProcess")
    expect("the browser restores every canvas", lambda: tab.ask(
        "[...document.querySelectorAll('canvas')].every(canvas => restored.has(canvas))"))


def picture_of(tab, selector):
    return tab.ask(f"document.querySelector('{selector}').toDataURL()")


def drag(tab, start, end):
    for kind, (x, y) in [("mousePressed", start), ("mouseMoved", end), ("mouseReleased", end)]:
        tab.call("Input.dispatchMouseEvent", type=kind, x=x, y=y, button="left", buttons=1, clickCount=1)


with open_field(1000, 600, flags=GPU) as tab:
    mosaic = picture_of(tab, "#backdrop")
    reset_graphics(tab)
    expect("the mosaic is back", lambda: picture_of(tab, "#backdrop") == mosaic)
    drag(tab, HAT, (900, HAT[1]))
    tab.expect_text(".review", "Frankly, a stretch.")
