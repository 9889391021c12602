#!/usr/bin/env python3
# Checks that the built page's pulse is even, whatever the audio device's buffer and start-up time.
import json, pathlib, sys

sys.dont_write_bytecode = True
from chromium import open_page

script = pathlib.Path(__file__).with_suffix(".js").read_text()

# Each is a buffer, a start-up time and an outage, in ms.
devices = [
    (3, 0, 0), (10, 40, 100), (23, 900, 0), (41, 150, 2000), (64, 20, 0), (87, 0, 0), (87, 310, 0),
    (128, 75, 0), (150, 1500, 600), (171, 0, 0), (171, 230, 0), (171, 480, 5000),
]

faults = []
for buffer_ms, start_up_ms, outage_ms in devices:
    device = {"bufferMs": buffer_ms, "startUpMs": start_up_ms, "outageMs": outage_ms}
    with open_page(script) as page:
        page.middle_of("Join the circle")
        runs = page.run(f"playGame({json.dumps(device)})")

    for name, sounds in runs.items():
        # At Skip, a slot is 320 ms. The page reads the clock in a frame, so it can be one out.
        lateness = [(sound["at"] + 160) % 320 - 160 for sound in sounds]
        if max(lateness) - min(lateness) > 5 or max(map(abs, lateness)) > 30:
            faults.append(f"{device}, {name}: {min(lateness):.0f} to {max(lateness):.0f} ms late")

        # No beat is lost or doubled, once the device has started.
        beats = [round(sound["at"] / 640) for sound in sounds if sound["isTick"]]
        first_due = (start_up_ms + buffer_ms + 40) // 640 + 1 if name == "game" else 1
        if len(beats) < 4 or beats[0] > first_due or beats != list(range(beats[0], beats[-1] + 1)):
            faults.append(f"{device}, {name}: the beats were {beats}")

sys.exit("\n".join(faults) or 0)
