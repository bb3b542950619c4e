// The box of markers.

pub data Color { r: F64, g: F64, b: F64 }
pub Color is vector

fn hex(code: Int) -> Color {
  Color { r: F64(code >> 16), g: F64((code >> 8) & 255), b: F64(code & 255) }
}

pub fn Color.mixed(self, other: Color, share: F64) -> Color { self + (other - self) * share }

pub fn Color.css(self) -> Text {
  "rgb({@r.to_int_clamped(0, 255)} {@g.to_int_clamped(0, 255)} {@b.to_int_clamped(0, 255)})"
}

pub const ink = hex(0x2b2233)
pub const paper = hex(0xfff8e7)
pub const white = hex(0xfffffb)
pub const midnight = hex(0x2c3166)
pub const red = hex(0xee5a3c)
pub const crimson = hex(0xd6204b)
pub const orange = hex(0xf7922e)
pub const yellow = hex(0xf7c22f)
pub const lamplight = hex(0xffe680)
pub const green = hex(0x5fb04c)
pub const mint = hex(0x4cc9a4)
pub const sky = hex(0xaadcf2)
pub const blue = hex(0x4f97e8)
pub const navy = hex(0x3a4d8f)
pub const plum = hex(0xa36bd1)
pub const pink = hex(0xf78fb5)
pub const brown = hex(0x85502c)
pub const tan = hex(0xdca565)
pub const sand = hex(0xf0dfba)
pub const gray = hex(0xbab7c4)
pub const slate = hex(0x615d78)
pub const soot = hex(0x433b4d)
pub const peach = hex(0xffd2ad)
pub const olive = hex(0xe3ac7c)
pub const cocoa = hex(0xb4784e)

expect red.css() == "rgb(238 90 60)"
