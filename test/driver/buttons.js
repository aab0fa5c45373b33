// Every tab has these before its page loads.
const nextFrame = () => new Promise(requestAnimationFrame);

// Waits until `find` gives something, and returns that.
async function until(find) {
  for (const end = performance.now() + 20000; performance.now() < end; await nextFrame()) {
    const found = find();
    if (found) return found;
  }
  throw new Error(`${find} found nothing`);
}

const findButton = (label) => [...document.querySelectorAll("button")]
  .find((one) => (one.ariaLabel ?? one.textContent) === label);

const waitForButton = (label) => until(() => findButton(label));
const press = async (label) => (await waitForButton(label)).click();
