// The helpers that every function in `page.run` can use. All of this runs in the page.

export function addControls() {
  window.nextDraw = () => new Promise(requestAnimationFrame);
  window.until = async condition => { while (!await condition()) await nextDraw(); };

  window.click = label => [...document.querySelectorAll("button, [role=menuitem]")]
    .find(it => (it.ariaLabel ?? it.textContent.trim()) === label)
    .click();

  window.field = label => document.querySelector(`input[aria-label=${label}]`);

  // Types into a box, or moves a slider.
  window.setField = (label, value) => {
    const input = field(label);
    input.value = value;
    for (const kind of ["input", "change"]) input.dispatchEvent(new Event(kind, { bubbles: true }));
  };

  // How far a video has got. It's undefined unless one is being made.
  window.framesDone = () => document.querySelector("progress")?.value;
}

export function addPictures() {
  // The red, green, blue and opacity of every pixel of a canvas, an image or a video's frame.
  window.pixelsOf = (source, width = source.width, height = source.height) => {
    const pen = new OffscreenCanvas(width, height).getContext("2d");
    pen.drawImage(source, 0, 0);
    return pen.getImageData(0, 0, width, height).data;
  };

  // Moves the slider to a frame, from 1 to 240, and gives the picture.
  window.showFrame = async number => {
    setField("Frame", number);
    await nextDraw();
    return pixelsOf(document.querySelector("canvas"));
  };

  // The sum of the squares of the differences, which is 0 only for the very same picture.
  window.distance = (a, b) => {
    let total = 0;
    for (let at = 0; at < a.length; at++) total += (a[at] - b[at]) ** 2;
    return total;
  };

  window.fingerprint = async picture =>
    new Uint8Array(await crypto.subtle.digest("SHA-256", picture)).join();
}
