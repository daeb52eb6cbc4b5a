// The sitters.

pub data Rgb { red: u8, green: u8, blue: u8 }

fn rgb(hex: u32) -> Rgb {
  Rgb { red: u8.wrap(hex >> 16), green: u8.wrap(hex >> 8), blue: u8.wrap(hex) }
}

// `points` is the color of the ears and the middle of the face.
pub data Colors {
  coat: Rgb,
  points: Rgb,
  stripes: Rgb,
  bib: Rgb,
  muzzle: Rgb,
  eyes: Rgb,
  nose: Rgb,
  wall: Rgb,
  glow: Rgb,
}

pub table Cat | title: Str {
  marmalade   | "Marmalade, a ginger tabby"
  pewter      | "Pewter, a silver tabby"
  domino      | "Domino, a tuxedo cat"
  mocha       | "Mocha, a Siamese"
}

pub fn Cat.colors(self) -> Colors {
  match self {
    :marmalade => Colors {
      coat: rgb(0xe0_8c_38),
      points: rgb(0xee_a8_58),
      stripes: rgb(0x98_48_18),
      bib: rgb(0xf6_e6_c8),
      muzzle: rgb(0xfa_ee_d8),
      eyes: rgb(0x88_c8_48),
      nose: rgb(0xdc_70_74),
      wall: rgb(0x12_28_50),
      glow: rgb(0x2c_78_90),
    }
    :pewter => Colors {
      coat: rgb(0x98_9c_a6),
      points: rgb(0xb4_b6_bc),
      stripes: rgb(0x34_36_42),
      bib: rgb(0xe6_e6_e8),
      muzzle: rgb(0xee_ee_ee),
      eyes: rgb(0xf0_b0_28),
      nose: rgb(0xc0_70_70),
      wall: rgb(0x40_10_24),
      glow: rgb(0xa8_38_38),
    }
    :domino => Colors {
      coat: rgb(0x2c_2a_34),
      points: rgb(0x3c_3a_48),
      stripes: rgb(0x1c_1a_22),
      bib: rgb(0xf0_ee_ea),
      muzzle: rgb(0xf4_f2_ee),
      eyes: rgb(0xc8_dc_40),
      nose: rgb(0xe8_88_98),
      wall: rgb(0x88_48_18),
      glow: rgb(0xe0_a8_38),
    }
    :mocha => Colors {
      coat: rgb(0xdc_c6_a4),
      points: rgb(0x54_3a_2e),
      stripes: rgb(0xa8_8a_6a),
      bib: rgb(0xf4_ea_d6),
      muzzle: rgb(0x6a_4c_3c),
      eyes: rgb(0x58_b0_f4),
      nose: rgb(0x28_1a_1a),
      wall: rgb(0x10_30_28),
      glow: rgb(0x40_80_58),
    }
  }
}
