#!/usr/bin/env python3
"""A phone that has been zoomed in can always get back to the whole field and its bar."""
import time

from chromium import expect, open_field

# On this phone, the tip of his hat is here.
HAT = (195, 339)


def touch(tab, *paths):
    """Slides a finger from the start of each path to its end. Points are on the glass."""
    for kind, done in [("touchStart", 0)] + [("touchMove", step / 12) for step in range(1, 13)]:
        scale = tab.ask("visualViewport.scale")
        points = [
            {"id": finger, "x": (x + (to_x - x) * done) / scale, "y": (y + (to_y - y) * done) / scale}
            for finger, ((x, y), (to_x, to_y)) in enumerate(paths)
        ]
        tab.call("Input.dispatchTouchEvent", type=kind, touchPoints=points)
    time.sleep(0.2)
    tab.call("Input.dispatchTouchEvent", type="touchEnd", touchPoints=[])


def spread(tab, y):
    touch(tab, ((145, y), (75, y)), ((245, y), (315, y)))
    expect("it's zoomed in", lambda: tab.ask("visualViewport.scale") > 1.9)


def pinch(tab, y):
    touch(tab, ((20, y), (175, y)), ((370, y), (215, y)))


def is_whole(tab):
    return tab.ask("[visualViewport.scale, visualViewport.pageLeft, visualViewport.pageTop]") == [1, 0, 0]


def open_book(tab):
    tab.press("Scrapbook")
    tab.expect_text(".book h2", "His Scrapbook")


def leave_book(tab, way):
    tab.press(way)
    tab.expect_text(".book h2", None)


with open_field(390, 800, is_phone=True) as tab:
    tab.press("Twitch")
    tab.expect_text(".scrapbook small", "1 of 17")

    for way in ["Encore", "Close"]:
        open_book(tab)
        spread(tab, 300)
        leave_book(tab, way)
        pinch(tab, 60)
        expect(f"a pinch after {way} shows the whole field", lambda: is_whole(tab))

    touch(tab, (HAT, (385, HAT[1])))
    tab.expect_text(".review", "Frankly, a stretch.")
    assert is_whole(tab), "dragging his hat moved the page"
