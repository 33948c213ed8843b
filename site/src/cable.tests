import json

fn three_boxes() -> Cable {
  Cable {
    boxes: [
      RoadBox { id: 7, access: :buried, span: Span { length: 60, hazards: [:digging] } },
      RoadBox { id: 3, is_marked: true, span: Span { length: 30, hazards: [:flooding] } },
      RoadBox { id: 5, access: :in_lane, span: Span { length: 20, hazards: [:old_splice] } },
    ],
    last_span: Span { length: 10, hazards: [:flooding, :old_splice] },
  }
}

test "a span weighs its length and its hazards, and a wet splice weighs more" {
  expect three_boxes().survey().weights == [360_000, 130_000, 170_000, 410_000]
}

test "a test takes longer under a stuck lid or in a lane, and can't be made if unreachable" {
  expect three_boxes().survey().points.map(it => it.test_seconds)
    == [none, some(16 * 60), none, some(31 * 60), none]
}

test "walking time follows the pace and the unit" {
  var cable = three_boxes()
  expect cable.survey().points.map(it => it.seconds_from_cabinet) == [0, 60, 90, 110, 120]
  cable.timings.pace = :brisk
  expect cable.survey().walk_seconds(4, 0) == 90
  cable.timings.pace = :slow
  expect cable.survey().walk_seconds(4, 0) == 180
  cable.unit = :feet
  expect cable.survey().walk_seconds(0, 4) == 54
  expect cable.survey().weights[0] == 318_300
}

test "places are found by id" {
  cable = three_boxes()
  expect cable.point_of(:box(3)) == 2 and cable.point_of(:button) == 4
  expect cable.point_of(:box(2)) is none
}

test "her mark is saved, and read back, under its older name" {
  saved = `{"id":3,"landmark":"","access":"sidewalk","is_unreachable":true,"span":{"length":30,"hazards":[]}}`
  box = RoadBox { id: 3, is_marked: true }
  expect json.encode(box) == saved and json.decode<RoadBox>(saved) == box
}
