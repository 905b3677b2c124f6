// Rectangles on a page. Lengths are in points, from the page's top left corner.

pub data Area { left: F64, top: F64, right: F64, bottom: F64 }

pub fn Area.new(x: F64, y: F64, width: F64, height: F64) -> Area {
  Area { left: x, top: y, right: x + width, bottom: y + height }
}

pub fn Area.width(self) -> F64 { @right - @left }
pub fn Area.height(self) -> F64 { @bottom - @top }
pub fn Area.middle(self) -> F64 { (@left + @right) / 2.0 }
pub fn Area.gap_down_to(self, lower: Area) -> F64 { lower.top - @bottom }

// How far the two run together from left to right. If they don't, it's minus the gap between them.
pub fn Area.shared_width(self, other: Area) -> F64 {
  min(@right, other.right) - max(@left, other.left)
}

// How far the two run together from top to bottom. If they don't, it's minus the gap between them.
pub fn Area.shared_height(self, other: Area) -> F64 {
  min(@bottom, other.bottom) - max(@top, other.top)
}

pub fn Area.gap_to(self, other: Area) -> F64 { -min(@shared_width(other), @shared_height(other)) }

pub fn Area.size(self) -> F64 { @width() * @height() }

pub fn Area.contains(self, other: Area, slack: F64) -> Bool {
  other.left >= @left - slack
    and other.right <= @right + slack
    and other.top >= @top - slack
    and other.bottom <= @bottom + slack
}

pub fn Area.has_sides_of(self, other: Area, slack: F64) -> Bool {
  (@left - other.left).abs() <= slack and (@right - other.right).abs() <= slack
}

// The smallest area that has both.
pub fn Area.union(self, other: Area) -> Area {
  Area {
    left: min(@left, other.left),
    top: min(@top, other.top),
    right: max(@right, other.right),
    bottom: max(@bottom, other.bottom),
  }
}

test "shared lengths are negative across a gap" {
  column = Area(0.0, 0.0, 100.0, 300.0)
  next = Area(110.0, 250.0, 100.0, 300.0)
  expect column.shared_width(next) == -10.0 and column.shared_height(next) == 50.0
  expect next.width() == 100.0 and next.height() == 300.0
}
