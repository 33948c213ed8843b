// A cable as the planner sees it: how likely each span is, and how long each visit takes.

pub data Point {
  seconds_from_cabinet: Size,
  // This is none where no test can be made: at either end, and at a box that can't be reached.
  test_seconds: Size?,
}

// A span's chance of holding the break is its share of the suspect spans' weights.
pub data Survey { points: List<Point>, weights: List<Size> }
  where weights.size >= 1 and points.size == weights.size + 1

pub fn Survey.span_count(self) -> Size { @weights.size }

pub fn Survey.can_test(self, point: Size) -> Bool { @points[point].test_seconds is not none }

pub fn Survey.weight(self, from: Size, to: Size) -> Int { @weights[from..to].sum() }

pub fn Survey.walk_seconds(self, from: Size, to: Size) -> Int {
  (@points[to].seconds_from_cabinet - @points[from].seconds_from_cabinet).abs()
}

// The time to walk to a box and make the test there.
pub fn Survey.visit_seconds(self, standing: Size, box: Size) -> Int {
  @walk_seconds(standing, box) + (@points[box].test_seconds else panic("no test can be made here"))
}
