// The canvas's colors. The sheet is paper in dark mode too, so that ink is always dark.
import ../rules/drops { Drop }
import ../rules/grid { Paint }

pub const paper = "#fffaf0"
pub const ink = "#211c33"
pub const rule_line = "rgb(33 28 51 / 0.07)"

// A middling gray, which shows on ink and on both paints.
pub const neutral = "#757575"

// The paint at a lightness from 0 to 100.
pub fn shade(paint: Paint, lightness: F64) -> Text {
  hue = if paint == :red { 9 } else { 211 }
  "hsl({hue} 94% {lightness.to_fixed(1)}%)"
}

pub fn solid(paint: Paint) -> Text { shade(paint, 55.0) }
pub fn deep(paint: Paint) -> Text { shade(paint, 40.0) }

// Paint is banded by the tick at which it arrives, which shows Red's diamonds and Blue's squares.
pub fn banded(drop: Drop, lightness: F64) -> Text {
  shade(drop.paint, lightness + if drop.tick % 4 < 2 { 0.0 } else { 3.5 })
}
