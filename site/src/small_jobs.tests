// Jobs with three boxes, which are few enough for a test to show every kind of them on the page.
import json
import test_tabs { BrowserTab }
import ./job { BoxResult, Job, SpareResult }
import ./steps { unfold_bypass }

// Its results leave the spans between these two points suspect. The button is point 4.
pub fn suspecting(from: Size, to: Size) -> Job {
  var job = Job.blank("", 3, 40, :meters)
  job.set_spares(["Red", "Blue"])
  job.record(BoxResult { box_id: from, toward_cabinet: :continuous, toward_button: :open })
  job.record(BoxResult { box_id: to, toward_cabinet: :open, toward_button: :continuous })
  job
}

pub fn test_spare(edit job: Job, wire: Str, from: Size, to: Size, is_good: Bool) {
  (one, other) = (job.cable.place_at(from), job.cable.place_at(to))
  job.record_spare(SpareResult { wire, from: one, to: other, is_good })
}

// Opens the job, with its bypass unfolded.
pub fn show(tab: BrowserTab, job: Job) {
  tab.store(:unsent, "job", json.encode(job))
  unfold_bypass(tab)
}
