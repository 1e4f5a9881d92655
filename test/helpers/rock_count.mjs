// Counts the crags and mountains that the page draws from now on, in its `rocksDrawn`. Each is drawn
// through a clip, and nothing else is. Give this to `page.run`, since it runs in the page.
export async function countRocksDrawn() {
  await nextDraw();
  window.rocksDrawn = 0;
  const clip = CanvasRenderingContext2D.prototype.clip;
  CanvasRenderingContext2D.prototype.clip = function () {
    rocksDrawn++;
    clip.call(this);
  };
}
