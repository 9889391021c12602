#!/usr/bin/env python3
# Checks that her first taps on a phone are heard when they should be, under Chromium's own rule
# for when a page may make a sound.
import contextlib, pathlib, sys, time

sys.dont_write_bytecode = True
from chromium import open_page

script = pathlib.Path(__file__).with_suffix(".js").read_text()
faults = []


@contextlib.contextmanager
def open_phone():
    with open_page(script, ["--autoplay-policy=document-user-activation-required"]) as page:
        page.call("Emulation.setDeviceMetricsOverride", width=390, height=664, deviceScaleFactor=1, mobile=True)
        page.call("Emulation.setTouchEmulationEnabled", enabled=True, maxTouchPoints=5)
        yield page


def fingers(page, step, *labels):
    points = [{**page.middle_of(label), "id": index} for index, label in enumerate(labels)]
    page.call("Input.dispatchTouchEvent", type=step, touchPoints=points)


# These are all that she hears, with nothing more done, and nothing else follows them.
def expect_to_hear(page, names, when):
    deadline = time.monotonic() + 5
    while page.run("heard.length") < len(names) and time.monotonic() < deadline:
        time.sleep(0.02)

    time.sleep(0.6)
    heard = page.run("heard.splice(0)")
    if sorted(heard) != sorted(names):
        faults.append(f"{when}: she should have heard {names}, and heard {heard}")


# Each of these is a way to begin on the pads, and returns what she should have heard by its end.
def a_tap(page):
    fingers(page, "touchStart", "Stamp")
    fingers(page, "touchEnd")
    return ["stamp"]


def a_long_touch(page):
    fingers(page, "touchStart", "Stamp")
    time.sleep(1.5)
    fingers(page, "touchEnd")
    return ["stamp"]


def a_finger_that_slides_off(page):
    fingers(page, "touchStart", "Stamp")
    fingers(page, "touchMove", "Join the circle")
    fingers(page, "touchEnd")
    return ["stamp"]


def two_fingers(page):
    fingers(page, "touchStart", "Stamp", "Clap")
    fingers(page, "touchEnd")
    return ["stamp", "clap"]


def a_pen(page):
    page.click("Stamp", pointerType="pen")
    return ["stamp"]


def a_mouse(page):
    page.click("Stamp")
    return ["stamp"]


def a_key(page):
    page.middle_of("Stamp")
    page.call("Input.dispatchKeyEvent", type="keyDown", key="s", code="KeyS", text="s")
    return ["stamp"]


def a_canceled_touch(page):
    fingers(page, "touchStart", "Stamp")
    fingers(page, "touchCancel")
    return []


def a_tap_that_is_refused(page):
    page.run("resume = AudioContext.prototype.resume; AudioContext.prototype.resume = () => new Promise(() => {})")
    a_tap(page)
    page.run("AudioContext.prototype.resume = resume")
    return []


for begin in [
    a_tap, a_long_touch, a_finger_that_slides_off, two_fingers, a_pen, a_mouse, a_key,
    a_canceled_touch, a_tap_that_is_refused,
]:
    name = begin.__name__.replace("_", " ")
    with open_phone() as page:
        first = begin(page)
        expect_to_hear(page, first, name)
        if begin == a_tap:
            time.sleep(2.4)

        # Once the browser has seen a whole press, a touch sounds as it lands.
        is_allowed = begin != a_canceled_touch
        fingers(page, "touchStart", "Clap")
        expect_to_hear(page, ["clap"] if is_allowed else [], f"after {name}, as a finger lands")
        fingers(page, "touchEnd")
        expect_to_hear(page, [] if is_allowed else ["clap"], f"after {name}, as it lifts")

sys.exit("\n".join(faults) or 0)
