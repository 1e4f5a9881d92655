// Irregularity that depends only on its arguments, so that a painting always looks the same.
import shading

// A number from `low` up to `high`. Each `purpose` gives another for the same seed.
pub fn scatter(seed: Int, purpose: Int, low: F64, high: F64) -> F64 {
  low + (high - low) * F64(shading.random(seed * 64 + purpose))
}

// A smooth wander between -1 and 1, whose bumps are about 1 apart.
pub fn wander(x: F64, y: F64) -> F64 {
  F64(shading.noise(shading.vec2(F32(x), F32(y)))) * 2.0 - 1.0
}

// The same, with smaller bumps on the large ones.
pub fn roughness(x: F64, y: F64) -> F64 {
  wander(x, y) * 0.55
    + wander(x * 2.3 + 17.0, y * 2.3) * 0.3
    + wander(x * 5.1 + 41.0, y * 5.1) * 0.15
}
