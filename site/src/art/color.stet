// The one place where a shade becomes a color, so a blue looks the same in a jar and on the wall.
import colors { Color }
import math { tau }
import ../rules/pigment { Shade }

// Spreads out the middle depths, where most of the skies are.
fn eased(share: F64) -> F64 { share * share * (2.7 - 1.7 * share) }

// Depth darkens the blue and turns it toward violet, and purity is its distance from gray.
pub fn color_of(shade: Shade) -> Color {
  depth = eased(F64(shade.depth) / 1000.0)
  purity = F64(shade.purity) / 1000.0
  chroma = (0.045 + 0.185 * depth) * purity
  hue = (246.0 + 20.0 * depth) * tau / 360.0
  colors.oklab(0.93 - 0.57 * depth, chroma * hue.cos(), chroma * hue.sin())
}

test "with no purity, a pigment is plain gray" {
  gray = color_of(pigment.shade(each(0, 50, 100), 0))
  expect gray.red() == gray.green() and gray.green() == gray.blue()
}

test "more depth is darker, and more purity is bluer" {
  (depth, purity) = (each(0..10) * 10, each(0..10) * 10)
  base = color_of(pigment.shade(depth, purity))
  deeper = color_of(pigment.shade(depth + 10, purity))
  purer = color_of(pigment.shade(depth, purity + 10))
  expect deeper.to_oklab().0 < base.to_oklab().0
  expect Int(purer.blue()) - purer.red() > Int(base.blue()) - base.red()
}
