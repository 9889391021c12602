#!/usr/bin/env python3
# Checks that her first taps on a phone are heard when they should be, under Chromium's own rule
# for when a page may make a sound.
import contextlib, pathlib, sys, time

sys.dont_write_bytecode = True
from chromium import open_page

script = pathlib.Path(__file__).with_suffix(".js").read_text()


@contextlib.contextmanager
def open_phone():
    with open_page(script, ["--autoplay-policy=document-user-activation-required"]) as page:
        page.call("Emulation.setDeviceMetricsOverride", width=390, height=664, deviceScaleFactor=1, mobile=True)
        page.call("Emulation.setTouchEmulationEnabled", enabled=True, maxTouchPoints=5)
        yield page


def fingers(page, step, *labels):
    points = [{**page.middle_of(label), "id": index} for index, label in enumerate(labels)]
    page.call("Input.dispatchTouchEvent", type=step, touchPoints=points)


# These are all that she hears, with nothing more done, and nothing else follows them.
def expect_to_hear(page, names, when):
    deadline = time.monotonic() + 10
    while page.run("heard.length") < len(names) and time.monotonic() < deadline:
        time.sleep(0.02)

    time.sleep(0.6)
    heard = page.run("heard.splice(0)")
    if sorted(heard) != sorted(names):
        sys.exit(f"{when}, she should have heard {names}, and heard {heard}")


with open_phone() as page:
    fingers(page, "touchStart", "Stamp")
    fingers(page, "touchEnd")
    expect_to_hear(page, ["stamp"], "as her first touch lifted")
    time.sleep(2.4)
    fingers(page, "touchStart", "Clap")
    expect_to_hear(page, ["clap"], "as her next touch landed")
    fingers(page, "touchEnd")
    expect_to_hear(page, [], "as that lifted")
