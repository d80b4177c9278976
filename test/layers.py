#!/usr/bin/env python3
"""No bubble can hide a performer, wherever either goes, since all are behind the performers' canvas."""
from chromium import expect, open_field

# Lists whatever is in front of the canvas at the middle of a bubble or a tail. An element that lets
# the pointer through can still hide things, so none is allowed to.
IN_FRONT = """document.querySelector('.review') && (() => {
    for (const part of document.querySelectorAll('.stage *')) part.style.pointerEvents = 'auto'
    return [...document.querySelectorAll('.bubble, .tail path')]
        .map(part => part.getBoundingClientRect())
        .map(box => document.elementFromPoint(box.x + box.width / 2, box.y + box.height / 2))
        .filter(top => top.id != 'cast')
        .map(top => top.closest('.bubble')?.textContent ?? top.outerHTML)
})()"""

# The bubbles are laid out differently in each of these.
for width, height in [(1280, 920), (390, 800)]:
    with open_field(width, height) as tab:
        # The first review comes in an empty field, and the second among the first rumor's bubbles.
        for button, remark in [("Lash", ".rank-2"), ("Droop", ".rank-0")]:
            tab.press(button)
            expect("there's a review", lambda: tab.text(".review"))
            in_front = tab.ask(IN_FRONT)
            assert in_front == [], f"at {width} by {height}, these are in front of the crows: {in_front}"
            expect("the rumor is on its way", lambda: tab.text(remark))
