import ../rules/grid { Shade }
import ../rules/masks { Mask }

pub data Color { red: F64, green: F64, blue: F64 }
pub Color is vector

pub const ink = rgb(0x15131b)
pub const slate = rgb(0x2c2a39)
pub const chalk = rgb(0xf4ecdd)
pub const alarm = rgb(0xff6b6b)
pub const guide = rgb(0x6fe3ff)

// What a mask is made of. None is red, since that color is kept for mistakes.
pub data Material { light: Color, middle: Color, dark: Color }

pub table material_of(mask: Mask) -> Material {
  :pebble => material(0xfbe6c4, 0xdd8f55, 0x8a4430)
  :cat    => material(0xe2f6da, 0x62b391, 0x22655c)
  :owl    => material(0xe4ebff, 0x8399e0, 0x3e4897)
  :elder  => material(0xf4e3bd, 0xb99357, 0x68492a)
  :demon  => material(0xf7dfff, 0xb873dc, 0x65308f)
  :skull  => material(0xfaf4e8, 0xb8aca0, 0x6f625f)
  :sun    => material(0xfff3bd, 0xeeae36, 0x9c5418)
}

fn material(light: Int, middle: Int, dark: Int) -> Material {
  Material { light: rgb(light), middle: rgb(middle), dark: rgb(dark) }
}

pub fn Material.color(self, shade: Shade) -> Color {
  match shade {
    :light => @light
    :middle => @middle
    :dark => @dark
  }
}

pub fn rgb(hex: Int) -> Color {
  Color { red: F64(hex >> 16), green: F64((hex >> 8) & 255), blue: F64(hex & 255) }
}

pub fn Color.toward(self, other: Color, share: F64) -> Color { self + (other - self) * share }

pub fn Color.css(self, opacity: F64 = 1.0) -> Text {
  "rgb({@red.round()} {@green.round()} {@blue.round()} / {opacity})"
}
