// What every shader needs to know about the frame that's being drawn.
import shading { Camera2d, Vec2, noise, saturate }

// `pixel` is the size of one of the canvas's pixels, in the camera's units. `seconds` is for
// ripples and flickers, which have nothing to do with the country's clock.
pub data Lens { camera: Camera2d, pixel: F32, seconds: F32 }

// How much of a pixel a shape covers, given the distance to its edge, which is negative inside it.
pub fn Lens.coverage(self, distance: F32) -> F32 { saturate(0.5 - distance / @pixel) }

// The fuzz of felt, as a brightness near 1.0. It fades out where it's too fine for the pixels.
pub fn Lens.fuzz(self, at: Vec2) -> F32 {
  1 + (noise(at * 0.9) - 0.5) * 0.16 * saturate(1.6 - @pixel)
}
