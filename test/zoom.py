#!/usr/bin/env python3
"""A phone that has been zoomed in can always get back to the whole field and its bar."""
import time

from chromium import expect, open_field

# Where the tip of his hat and a flag are, on this phone.
HAT = (195, 339)
BUNTING = (80, 245)


def touch(tab, *paths):
    """Slides a finger from the start of each path to its end. Points are on the glass."""
    for kind, done in [("touchStart", 0)] + [("touchMove", step / 12) for step in range(1, 13)]:
        scale = tab.ask("visualViewport.scale")
        points = [
            {"id": finger, "x": (x + (to_x - x) * done) / scale, "y": (y + (to_y - y) * done) / scale}
            for finger, ((x, y), (to_x, to_y)) in enumerate(paths)
        ]
        tab.call("Input.dispatchTouchEvent", type=kind, touchPoints=points)
    time.sleep(0.2)
    tab.call("Input.dispatchTouchEvent", type="touchEnd", touchPoints=[])


def spread(tab, y):
    touch(tab, ((145, y), (55, y)), ((245, y), (335, y)))
    expect("it's zoomed in", lambda: tab.ask("visualViewport.scale") > 1.5)


def pinch(tab, y):
    touch(tab, ((20, y), (175, y)), ((370, y), (215, y)))


def is_whole(tab):
    return tab.ask("[visualViewport.scale, visualViewport.pageLeft, visualViewport.pageTop]") == [1, 0, 0]


def zoom_in_on_book(tab, way_out):
    tab.press("Scrapbook")
    tab.expect_text(".book h2", "His Scrapbook")
    spread(tab, 300)
    tab.press(way_out)
    tab.expect_text(".book h2", None)


def reload(tab):
    tab.ask("document.querySelector('#cast').id = 'old'")
    tab.call("Page.reload")
    tab.wait_for_field()


def zoom_in_and_reload(tab):
    zoom_in_on_book(tab, "Close")
    reload(tab)


def zoom_in_by_browser(tab):
    tab.call("Emulation.setPageScaleFactor", pageScaleFactor=2)


def is_left_to_the_game(tab, *paths):
    """Whether the browser lets these fingers play, without taking over to scroll or zoom."""
    tab.ask("window.wasCanceled = false; onpointercancel = () => { wasCanceled = true }")
    touch(tab, *paths)
    return not tab.ask("wasCanceled")


# Each way to zoom in, and the heights at which to pinch out again. Between them, the pinches land on
# the sky, the bunting, him and the field.
CASES = [
    ("the book and Encore", lambda tab: zoom_in_on_book(tab, "Encore"), [380]),
    ("the book and Close", lambda tab: zoom_in_on_book(tab, "Close"), [200]),
    ("the bar", lambda tab: spread(tab, 705), [40]),
    ("a reload", zoom_in_and_reload, [560]),
    ("the browser's own zoom", zoom_in_by_browser, [40, 260, 480, 700]),
]

with open_field(390, 800, is_phone=True) as tab:
    tab.press("Twitch")
    tab.expect_text(".scrapbook small", "1 of 17")
    for name, zoom_in, heights in CASES:
        for y in heights:
            zoom_in(tab)
            expect(f"it's zoomed in after {name}", lambda: not is_whole(tab))
            tab.settle()
            assert is_left_to_the_game(tab, ((10, 60), (200, 90))), f"one finger scrolled, after {name}"
            pinch(tab, y)
            expect(f"after {name}, a pinch at {y} shows the whole field", lambda: is_whole(tab))

    # A pinch may have jogged him, so this begins with a fresh field.
    reload(tab)
    zoom_in_on_book(tab, "Close")
    tab.settle()
    pinch(tab, 40)
    expect("the whole field is in view", lambda: is_whole(tab))
    tab.settle()
    assert is_left_to_the_game(tab, (HAT, (385, HAT[1]))), "dragging his hat scrolled the page"
    tab.expect_text(".review", "Frankly, a stretch.")
    assert is_left_to_the_game(tab, (HAT, (195, 560)), (BUNTING, (20, 120))), "two hands zoomed the page"
