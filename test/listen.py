#!/usr/bin/env python3
# Opens the built page in Chromium with listen.js added, and checks what comes out of Web Audio.
import pathlib, sys

sys.dont_write_bytecode = True
from chromium import open_page

with open_page(pathlib.Path(__file__).with_suffix(".js").read_text()) as page:
    page.wait_until("window.loudSoundsHeard")
    heard = page.run("loudSoundsHeard")

# She joins at 1,000 ms, and claps at 1,400. Every opening has a sound on each of its first three
# beats, which are 640 ms apart and follow four of lead-in. She pauses after the first, stamps at
# 4,520, and carries on at 5,000, which starts the opening over. She stamps again at 6,000, on a
# Russian keyboard.
expected = [1400, 3560, 4520, 6000, 7560, 8200, 8840]

# The limiter holds a sound back by 6 ms, and a stamp takes a few more to grow loud.
if len(heard) != len(expected) or any(not 0 <= at - due <= 25 for at, due in zip(heard, expected)):
    sys.exit(f"expected sounds at {expected} ms, and heard them at {heard}")
