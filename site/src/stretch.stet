// The rules number a cable's points from the cabinet, which is 0, through the boxes to the button.
// Span n runs from point n to point n + 1, so box n has span n - 1 before it and span n after it.

// The cable between two points. It has no spans unless `from` is less than `to`.
pub data Stretch { from: Size, to: Size }

pub fn Stretch.has_span(self, span: Int) -> Bool { @from <= span < @to }

pub fn Stretch.span_count(self) -> Size { max(@to - @from, 0) }

pub fn Stretch.covers(self, other: Stretch) -> Bool { @from <= other.from and other.to <= @to }
