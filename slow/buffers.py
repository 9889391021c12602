#!/usr/bin/env python3
# Listens to a game in real time, with Chromium's own audio buffer at each size, before and after a
# pause. Run it as `stet build && SITE=site/tmp/site slow/buffers.py`, on a machine that isn't busy.
import pathlib, sys, time

sys.dont_write_bytecode = True
sys.path.insert(0, str(pathlib.Path(__file__).parent.parent / "test"))
from chromium import open_page

# A sound that's started after its time comes out as soon as it can. Only a tick is under 0.1 s long.
script = """
  const Context = AudioContext, start = AudioBufferSourceNode.prototype.start;
  window.sounds = [];
  window.AudioContext = function () { return (window.audio = new Context({ latencyHint: BUFFER })); };
  AudioBufferSourceNode.prototype.start = function (when) {
    sounds.push({ at: 1000 * Math.max(when, audio.currentTime), isTick: this.buffer.duration < 0.1 });
    start.call(this, when);
  };
"""

faults = []
for buffer_ms in [10, 41, 87, 171]:
    with open_page(script.replace("BUFFER", str(buffer_ms / 1000))) as page:
        for label in ["Join the circle", "Carry on"]:
            page.click(label)
            time.sleep(9)
            page.click("Pause")
            time.sleep(1)
            sounds = page.run("sounds.splice(0)")
            ticks = [sound["at"] for sound in sounds if sound["isTick"]]
            beats = [round(later - earlier) for earlier, later in zip(ticks, ticks[1:])]
            off_slot = max(abs((sound["at"] - ticks[0] + 160) % 320 - 160) for sound in sounds)
            real_ms = round(1000 * page.run("audio.baseLatency"))
            report = f"{real_ms} ms, {label}: beats of {min(beats)} to {max(beats)}, {off_slot:.0f} ms off a slot"
            print(report)
            is_even = all(635 <= beat <= 645 for beat in beats) and off_slot <= 5
            if not is_even or len(beats) < 12 or abs(real_ms - buffer_ms) > 3:
                faults.append(report)

sys.exit("\n".join(["The pulse is uneven:"] + faults) if faults else 0)
