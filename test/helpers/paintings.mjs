// Parts of paintings, in the form in which the page saves them.

const spacing = 6;

export const pixel = (x, y) => ({ x: Math.round(x), y: Math.round(y) });

export function line(fromX, fromY, toX, toY) {
  const steps = Math.ceil(Math.hypot(toX - fromX, toY - fromY) / spacing);
  return Array.from({ length: steps + 1 }, (_, step) =>
    pixel(fromX + (toX - fromX) * step / steps, fromY + (toY - fromY) * step / steps));
}

export function circle(x, y, radius, gap = spacing) {
  const turn = gap / radius;
  return Array.from({ length: Math.ceil(2 * Math.PI / turn) + 1 }, (_, step) =>
    pixel(x + radius * Math.cos(step * turn), y + radius * Math.sin(step * turn)));
}

// The thickest cloud, right across the picture. Its patches are 20 pixels square.
export function bandOfCloud(top, bottom) {
  const rows = Array.from({ length: 36 }, (_, row) => top <= row * 20 && row * 20 < bottom ? 100 : 0);
  return { patches: rows.flatMap(thickness => Array(64).fill(thickness)) };
}

// Cloud everywhere, and an arrow of full strength on the left.
export function gale(rock = []) {
  const arrows = [{ strength: 10, points: line(60, 360, 300, 360) }];
  return { rock, cover: bandOfCloud(0, 720), arrows, light: "noon" };
}
