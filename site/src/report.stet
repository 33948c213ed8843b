// The job in plain text, to paste into a work order or to hand to the next shift.
import ./instructions
import ./job { Job }
import ./words

pub fn write(job: Job) -> Text {
  heading = if job.title.is_blank() { "Cable fault" } else { "Cable fault: {job.title}" }
  advice = (findings(job) + bypass(job)).filter_map(it => it)
  ([heading] + advice + evidence(job).map(line => "- {line}")).join("\n")
}

fn findings(job: Job) -> List<Text?> {
  match job.step() {
    :test_next(candidates) => [
      "Still suspect {words.between(job.cable, job.suspects())}.",
      instructions.reconnection_warning_at_box(job),
      "Test next: {words.title(job.cable, candidates[0].box)}",
    ]
    :found(fault) => ["{words.finding(job, fault)}.", "{words.extent(job.cable, fault)}."]
    :unexplained(conflict) => ["One break can't explain these results.", words.conflict(conflict)]
  }
}

fn bypass(job: Job) -> List<Text?> {
  repair = job.current_repair() else return []
  var lines: List<Text?> = [
    instructions.reconnection_warning_for_spare(job, repair),
    "Bypass: {instructions.verdict(job, repair)}",
  ]
  if repair.verdict is :proposed(offer) {
    lines += [
      instructions.bypass_time(offer),
      instructions.obstacles(job, offer.ends),
      instructions.caveat(repair),
    ]
  }

  lines
}

fn evidence(job: Job) -> List<Text> {
  var lines = job.readings().map(it => "{words.title(job.cable, it.box)}: {words.reading(it)}")
  for it in job.spare_tests() {
    lines.push("Spare {it.wire}: {words.spare_test(job.cable, it)}")
  }

  for point in 1..=job.cable.boxes.size {
    if not job.cable.can_reach(point) { lines.push("{words.title(job.cable, point)}: Unreachable") }
  }

  if job.cable.has_no_closures { lines.push("No lane closures today") }
  lines
}
