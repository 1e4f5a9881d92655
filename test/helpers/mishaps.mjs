// Things that go wrong in a browser. Give this to `page.prepare`, since it runs in the page.
export function addMishaps() {
  // The pen of every canvas that the page has drawn on, whether or not it's shown.
  window.pens = new Set();
  const getContext = HTMLCanvasElement.prototype.getContext;
  HTMLCanvasElement.prototype.getContext = function (...options) {
    const pen = getContext.apply(this, options);
    pens.add(pen);
    return pen;
  };

  // Does what the HTML standard has a browser do when a canvas's memory is lost and then restored.
  window.wipe = pen => {
    pen.reset();
    for (const kind of ["contextlost", "contextrestored"]) pen.canvas.dispatchEvent(new Event(kind));
  };

  // Keeps the page busy.
  window.spin = milliseconds => {
    const end = performance.now() + milliseconds;
    while (performance.now() < end);
  };
}
