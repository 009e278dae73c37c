import test_tabs { BrowserTab, TestColor, css }

import ./rules/vector { Vector }

pub const water_color = TestColor { r: 42, g: 169, b: 224, a: 255 }

// Where a spot on the deck is on the canvas, which shows 18.4 meters with the ship in the middle.
pub fn pixel_of(tab: BrowserTab, spot: Vector) -> Vector {
  spot.plus(Vector(9.2, 9.2)).times(tab.bounding_box(css("canvas")).width / 18.4)
}

pub fn color_at(tab: BrowserTab, spot: Vector) -> TestColor {
  pixel = pixel_of(tab, spot)
  tab.color_at(css("canvas"), pixel.x, pixel.y)
}
