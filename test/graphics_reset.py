#!/usr/bin/env python3
"""The page looks and plays as before once the browser has lost its canvases and restored them."""
from chromium import expect, open_field

# Canvases are lost only if the GPU draws them. This one is in software.
GPU = ["--use-angle=swiftshader", "--ignore-gpu-blocklist", "--enable-gpu"]

# Where the tip of his hat is, in this window.
HAT = (500, 224)


def reset_graphics(tab):
    tab.ask("""window.restored = new Set()
        addEventListener('contextrestored', event => restored.add(event.target), true)""")
    tab.call("Browser.crashGpuProcess")
    expect("the browser restores every canvas", lambda: tab.ask(
        "[...document.querySelectorAll('canvas')].every(canvas => restored.has(canvas))"))


def pictures_of(tab):
    return tab.ask("[...document.querySelectorAll('canvas')].map(canvas => canvas.toDataURL())")


def drag(tab, start, end):
    for kind, (x, y) in [("mousePressed", start), ("mouseMoved", end), ("mouseReleased", end)]:
        tab.call("Input.dispatchMouseEvent", type=kind, x=x, y=y, button="left", buttons=1, clickCount=1)


with open_field(1000, 600, flags=GPU) as tab:
    mosaic = pictures_of(tab)[0]
    reset_graphics(tab)
    expect("the mosaic is back", lambda: pictures_of(tab)[0] == mosaic)
    drag(tab, HAT, (900, HAT[1]))
    tab.expect_text(".review", "Frankly, a stretch.")

    # Time stands still while the book is open, so every canvas has to come back just as it was. By
    # now they show a rumor, a crowd and the book's frieze.
    tab.expect_text(".rank-3 span", "Slapped his own face!")
    tab.press("Scrapbook")
    tab.expect_text(".book h2", "His Scrapbook")
    tab.settle()
    pictures = pictures_of(tab)
    reset_graphics(tab)
    expect("every canvas is as it was", lambda: pictures_of(tab) == pictures)

    tab.press("Close")
    tab.expect_text(".rank-5 span", "INTO THE NEXT COUNTY!")
    tab.expect_text(".scrapbook small", "1 of 17")
