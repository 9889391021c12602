// chromium.py adds this to every page, before the test's own script.

window.button = (label) =>
  [...document.querySelectorAll("button")].find((it) => it.textContent.startsWith(label));

// Lets the page finish what it has begun. A timer would do, but it takes 4 ms.
window.settle = () =>
  new Promise((resolve) => {
    const { port1, port2 } = new MessageChannel();
    port1.onmessage = resolve;
    port2.postMessage(null);
  });

window.press = async (label) => {
  button(label).click();
  await settle();
};

// Stops the page's clock and its frames, so that a result doesn't depend on how fast the machine is.
// The test then sets `now`, and draws each frame itself.
window.takeOverClock = () => {
  const awaitingFrame = [];
  const clock = {
    // The page's clock and the audio clock don't start together in a real page either.
    now: 70000,
    async drawFrame() {
      for (const callback of awaitingFrame.splice(0)) callback(clock.now);
      await settle();
    },
  };

  performance.now = () => clock.now;
  Object.defineProperty(Event.prototype, "timeStamp", { get: () => clock.now });
  window.requestAnimationFrame = (callback) => awaitingFrame.push(callback);
  return clock;
};
