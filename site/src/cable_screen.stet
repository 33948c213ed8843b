// The screen on which the technician describes the cable.
import ./box_list { BoxList }
import ./job { Job }

pub view CableScreen(job: Job, on.done) {
  <div class="two-columns">
    <div><BoxList cable={job.cable}/></div>
    <div><button class="primary" on.click={on.done()}>"Show me where to test"</button></div>
  </div>
}
