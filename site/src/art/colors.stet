// The colors of each light.
import ../rules/grid { height }
import ../rules/painting { Light }

// Red, green and blue, as in 0xff8800.
pub type Color = Int where 0 <= it <= 0xffffff

// A material, on the side that faces the sun and on the side that doesn't.
pub data Tones { lit: Color, shaded: Color }

pub data Colors {
  // From the top of the picture to the bottom.
  sky: [Color; 6],
  sun: Color,
  rock: Tones,
  snow: Tones,
  cloud: Tones,
  has_stars: Bool = false,
}

pub fn colors_of(light: Light) -> Colors {
  match light {
    :dawn => Colors {
      sky: [0x41609b, 0xc79cb4, 0xf7bf9c, 0x9a86ae, 0x5c6198, 0x363f70],
      sun: 0xfff1d0,
      rock: Tones { lit: 0x86688a, shaded: 0x2f3560 },
      snow: Tones { lit: 0xffe2cc, shaded: 0x8d93c4 },
      cloud: Tones { lit: 0xffeedc, shaded: 0xa08cb8 },
    }
    :noon => Colors {
      sky: [0x2268b8, 0x62a6dd, 0xbcdcee, 0x6ba1c4, 0x41789b, 0x27546f],
      sun: 0xfffdf0,
      rock: Tones { lit: 0x6d8688, shaded: 0x25445c },
      snow: Tones { lit: 0xffffff, shaded: 0x9dbde2 },
      cloud: Tones { lit: 0xffffff, shaded: 0xaac4e0 },
    }
    :dusk => Colors {
      sky: [0x2a1d54, 0xa3436d, 0xf58a50, 0x813a64, 0x452551, 0x231638],
      sun: 0xffd98c,
      rock: Tones { lit: 0x85405a, shaded: 0x201538 },
      snow: Tones { lit: 0xffa984, shaded: 0x6f4784 },
      cloud: Tones { lit: 0xffc48e, shaded: 0xa24c78 },
    }
    :moonlight => Colors {
      sky: [0x050a1e, 0x11224a, 0x2f5085, 0x1b3058, 0x101e3e, 0x080f25],
      sun: 0xe9f1ff,
      rock: Tones { lit: 0x273c62, shaded: 0x0a1228 },
      snow: Tones { lit: 0xb9cff0, shaded: 0x3b5383 },
      cloud: Tones { lit: 0xc5d8f2, shaded: 0x415d8e },
      has_stars: true,
    }
    :ink => Colors {
      sky: [0xd9cfb8, 0xe2d8c2, 0xd3cbb8, 0xaaa99e, 0x8a8e89, 0x666d6c],
      sun: 0xc4402f,
      rock: Tones { lit: 0x565b5a, shaded: 0x1b2023 },
      snow: Tones { lit: 0x3a4041, shaded: 0x111517 },
      cloud: Tones { lit: 0xfdfaf1, shaded: 0xc0bdb4 },
    }
  }
}

// The color that a mountain fades to, if its foot is at this level. It's near that of the sky
// there.
pub fn Colors.haze_at(self, level: F64) -> Color {
  last = @sky.size - 1
  position = (level / F64(height)).clamp(0.0, 1.0) * F64(last)
  band = position.floor().to_int_clamped(0, last - 1)
  mix(mix(@sky[band], @sky[band + 1], position - F64(band)), @cloud.shaded, 0.35)
}

pub fn mix(from: Color, to: Color, share: F64) -> Color {
  var color = 0
  for shift in [16, 8, 0] {
    channel = F64((from >> shift) & 255) * (1.0 - share) + F64((to >> shift) & 255) * share
    color = color * 256 + channel.round().to_int_clamped(0, 255)
  }

  color
}

// A color as a canvas reads it.
pub fn css(color: Color, opacity: F64 = 1.0) -> Text {
  "rgb({color >> 16} {(color >> 8) & 255} {color & 255} / {opacity.to_fixed(3)})"
}
