// The felts and threads that more than one thing is made of.
import shading { srgb }

pub const cream = srgb(0xf8f0dc)
pub const ink = srgb(0x372a35)
pub const berry = srgb(0xc81e4b)
pub const wood = srgb(0x8a5a36)
pub const lamplight = srgb(0xffd37a)
