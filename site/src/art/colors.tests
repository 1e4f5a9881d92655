expect css(0xff8001, opacity: 0.5) == "rgb(255 128 1 / 0.500)"
expect mix(0x0040ff, 0x8000ff, 0.25) == 0x2030ff
