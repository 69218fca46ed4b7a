// The color of each band of temperature. It's the same on a crate, on a road and in the blanket.
import shading { Rgb, srgb }
import ../rules/bands { Band }

pub table hex(band: Band) -> u32 {
  :chilled   => 0x2f63c0
  :cool      => 0x62b8e0
  :mild      => 0xb2dfc0
  :warm      => 0xf7db6a
  :hot       => 0xf59e3a
  :baking    => 0xe8572c
  :scorching => 0xc9143c
}

const dyed = Band.all.map(band => srgb(hex(band)))

pub fn color(band: Band) -> Rgb { dyed[Int(band)] }
