// The screen for the roadside: what to do now, and what has been done.
import ./bypass_panel { BypassPanel }
import ./cable { Place }
import ./comparison { Comparison }
import ./conflict_card { ConflictCard }
import ./fault_card { FaultCard }
import ./job { Job, Repair }
import ./other_test { OtherTestDialog }
import ./request_card { RequestCard }
import ./results_panel { ResultsPanel }
import ./search { Step }
import ./session
import ./words

pub view SearchScreen(job: Job, step: Step, repair: Repair?) {
  live requested = if step is :test_next(candidates) {
    some(job.cable.boxes[candidates[0].box - 1])
  } else {
    none
  }

  <div class="two-columns">
    <Whereabouts job={job}/>
    <div class="findings">
      match step {
        :test_next(candidates) => <RequestCard job={job} best={candidates[0]}/>
        :found(fault) => <FaultCard job={job} fault={fault}/>
        :unexplained(conflict) => <ConflictCard job={job} conflict={conflict}/>
      }
      if repair is some(planned) {
        <BypassPanel job={job} repair={planned} requested={@requested}/>
      }
      if step is :test_next(candidates) { <Comparison job={job} candidates={candidates}/> }
    </div>
    <div>
      <UnreachableBoxes job={job}/>
      <ResultsPanel job={job}/>
    </div>
  </div>
  <OtherTestDialog cable={job.cable}/>
}

// These decide which box is requested, so they come before the request.
view Whereabouts(job: Job) {
  <section class="panel whereabouts">
    <label>
      "You are at"
      <select value={job.standing_point()} on.change={move_to(job.cable.place_at(value))}>
        for point in 0..=job.cable.span_count() {
          <option value="{point}">{words.title(job.cable, point)}</option>
        }
      </select>
    </label>
    <div class="row closures">
      <label>
        <input
          type="checkbox"
          checked={job.cable.has_no_closures}
          on.change={session.change(it => it.set_no_closures(checked))}
        />
        "No lane closures today"
      </label>
      <small class="left-out" role="status">
        if job.cable.has_no_closures { {words.left_out(job.cable)} }
      </small>
    </div>
  </section>
}

// These are just the boxes that she has marked, since only a mark can be lifted here.
view UnreachableBoxes(job: Job) {
  if not job.cable.boxes.any(box => box.is_marked) { return }
  <section class="panel">
    for index, box in job.cable.boxes if box.is_marked {
      <div class="row">
        <span class="status danger">"Box {index + 1} is unreachable"</span>
        <button
          class="small end"
          aria-label="Reachable now: box {index + 1}"
          on.click={reopen(box.id)}
        >
          "Reachable now"
        </button>
      </div>
    }
  </section>
}

fn move_to(place: Place) { session.change(it => it.stand_at(place)) }

fn reopen(box_id: Int) { session.change(it => it.set_marked(box_id, false)) }
