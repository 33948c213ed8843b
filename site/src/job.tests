import ./example { harbor_road }

fn broken_between_7_and_8() -> Job {
  var job = harbor_road()
  job.record(BoxResult { box_id: 8, toward_cabinet: :open, toward_button: :continuous })
  job.record(BoxResult { box_id: 7, toward_cabinet: :continuous, toward_button: :open })
  job
}

const fault = Stretch { from: 7, to: 8 }

test "results move her to their box, and end at the span between them" {
  job = broken_between_7_and_8()
  expect job.standing_point() == 7
  expect job.step() == :found(fault)
}

test "results stay with their boxes when the numbering changes" {
  var job = broken_between_7_and_8()
  job.remove_box(1)
  expect job.standing_point() == 6
  expect job.step() == :found(Stretch { from: 6, to: 7 })
}

test "a result counts however many came before it, and the first still does" {
  var job = Job.blank("", 50, 30, :meters)
  for box_id in 1..=50 {
    job.record(BoxResult { box_id, toward_cabinet: :continuous, toward_button: :open })
    expect job.suspects() == Stretch { from: box_id, to: 51 }
  }

  expect job.readings().map(it => it.box) == List.filled_by(50, index => index + 1)
  expect job.step() == :found(Stretch { from: 50, to: 51 })
}

test "a conflict names the two results that disagree, by their boxes' numbers today" {
  var job = broken_between_7_and_8()
  job.record(BoxResult { box_id: 4, toward_cabinet: :open, toward_button: :continuous })
  job.remove_box(1)
  expect job.step() == :unexplained(:disagreement(before: 3, beyond: 6))
}

test "a spare's failure still counts once a box at its end is unreachable" {
  var job = broken_between_7_and_8()
  job.set_spares(["Blue"])
  job.record_spare(SpareResult { wire: "Blue", from: :cabinet, to: :button, is_good: true })
  job.record_spare(SpareResult { wire: "Blue", from: :box(7), to: :box(8), is_good: false })
  job.set_marked(each(7, 8), true)
  expect job.repair(fault).verdict == :impossible
}

test "a spare can be tested from either end" {
  var job = broken_between_7_and_8()
  job.record_spare(SpareResult { wire: "Blue", from: :box(8), to: :box(7), is_good: true })
  offer = Offer { wire: "Blue", is_proven: true, ends: fault, seconds: 60 + 20 * 60 }
  expect job.repair(fault).gap == fault and job.repair(fault).verdict == :proposed(offer)
}

test "losing a box at the gap's end widens the gap, and the old test no longer covers it" {
  var job = broken_between_7_and_8()
  job.record_spare(SpareResult { wire: "Blue", from: :box(7), to: :box(8), is_good: true })
  job.set_marked(8, true)
  expect job.step() == :found(fault)
  expect job.repair(fault) == Repair {
    fault,
    is_searching: false,
    gap: Stretch { from: 7, to: 9 },
    verdict: :proposed(Offer {
      wire: "Orange",
      is_proven: false,
      ends: Stretch { from: 7, to: 10 },
      seconds: 2 * 155 + 26 * 60,
    }),
  }
}

test "a spare that's taken off the list and typed again keeps its failure" {
  var job = broken_between_7_and_8()
  job.record_spare(SpareResult { wire: "Blue", from: :box(7), to: :box(8), is_good: false })
  job.set_spares([])
  job.set_spares([" blue ", "BLUE", " "])
  expect job.spares == ["Blue"]
  expect job.repair(fault).verdict == :impossible
}

test "a good spare gives a bypass only while it's listed" {
  var job = broken_between_7_and_8()
  job.record_spare(SpareResult { wire: "Blue", from: :box(7), to: :box(8), is_good: true })
  job.set_spares(["Orange"])
  expect job.repair(fault).verdict is :proposed(Offer { wire: "Orange", is_proven: false, .. })
  job.set_spares(["Orange", "Blue"])
  expect job.repair(fault).verdict is :proposed(Offer { wire: "Blue", is_proven: true, .. })
}

test "removing a box moves a failure's end outward, and drops a good test that ended there" {
  (box_id, from, to) = each((7, 6, 8), (8, 7, 9))
  var job = harbor_road()
  job.record_spare(SpareResult { wire: "Blue", from: :box(8), to: :box(7), is_good: false })
  job.record_spare(SpareResult { wire: "Orange", from: :box(7), to: :box(8), is_good: true })
  job.remove_box(box_id)
  expect job.spare_results
    == [SpareResult { wire: "Blue", from: :box(from), to: :box(to), is_good: false }]
}

test "every spare of a large cable is listed, in order" {
  var job = harbor_road()
  names = List.filled_by(40, index => "Core {index}")
  job.set_spares(names)
  expect job.spares == names
}

test "a spare whose name is corrected keeps its place in the list" {
  var job = harbor_road()
  job.change_spares(["Orange", "Blue"], ["Amber", "Blue"])
  expect job.spares == ["Amber", "Blue"]
}
