// How fiber looks. Each dye takes some red, green and blue out of the light, so they mix as paints
// do: indigo and weld make green.
import shading { Rgb, Vec4, exp, rgb }
import ./measures

// How much of each color of light these amounts of cotton, indigo, madder and weld soak up.
pub fn absorption(amounts: Vec4) -> Rgb {
  rgb(0.1, 0.15, 0.27) * amounts.x
    + rgb(4.6, 2.5, 0.75) * amounts.y
    + rgb(0.4, 3.5, 3.1) * amounts.z
    + rgb(0.05, 0.75, 4.2) * amounts.w
}

// The color of a mix when it's lit from the front, however much of it there is.
pub fn color_of(amounts: Vec4) -> Rgb {
  (absorption(amounts) / -max(measures.total(amounts), 0.0001)).map(exp)
}
