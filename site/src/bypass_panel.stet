// Says whether a spare wire can bypass the fault, and asks for the tests that would settle it.
import ./bypass { Condition, condition }
import ./cable { RoadBox }
import ./instructions
import ./job { Job, Repair }
import ./spare_form { SpareForm }
import ./spares_field { SparesField }
import ./words

// There's a requested box just while the search goes on.
pub view BypassPanel(job: Job, repair: Repair, requested: RoadBox?) {
  <section class="panel bypass">
    if requested is some(box) {
      slow_box_id = if box.access == :sidewalk { none } else { some(box.id) }

      // The key opens it again for each box that's slow to get at, though she shut it for the last.
      <details class="early" key={slow_box_id} open={slow_box_id is not none or repair.is_proven()}>
        <summary id="bypass">"Bypass it now?"</summary>
        <Proposal job={job} repair={repair}/>
      </details>
    } else {
      <h2 id="bypass" tabindex="-1">"Can a spare wire bypass it?"</h2>
      <Proposal job={job} repair={repair}/>
    }
  </section>
}

view Proposal(job: Job, repair: Repair) {
  live suggested: Text? = match repair.verdict {
    :proposed(offer) => offer.wire
    :find_span_first => job.spares[0]
    :list_spares | :impossible => none
  }

  <div class="proposal">
    if instructions.first_warning_for_spare(job) is some(warning) {
      <p class="alert warning">{warning}</p>
    }
    if instructions.reconnection_warning_for_spare(job, repair) is some(warning) {
      <p class="alert warning" role="alert">{warning}</p>
    }
    <VerdictCard job={job} repair={repair}/>
    <WhyWider job={job} repair={repair}/>
    <div class="row conditions">
      for wire in job.spares {
        <ConditionBadge wire={wire} found={condition(wire, repair.ends(), job.spare_tests())}/>
      }
    </div>
    if @suggested is some(wire) {
      <details open={repair.needs_spare_test()}>
        <summary>"Record a spare's test"</summary>
        <SpareForm job={job} suggested={wire} ends={repair.ends()} gap={repair.gap}/>
      </details>
    }
    <SparesField spares={job.spares}/>
  </div>
}

view WhyWider(job: Job, repair: Repair) {
  if repair.gap != repair.fault {
    if not repair.is_searching {
      <p>"The gap is wider than the fault, because a box beside it is unreachable."</p>
    } else if repair.verdict is :proposed(_) {
      <p>"The gap is wider than the suspect spans, because a box beside them is unreachable."</p>
    }
  }
  if repair.ends() != repair.gap {
    <p>
      "These wider ends are quicker than a bypass {words.between(job.cable, repair.gap)}, "
      "the nearest places that can be reached."
    </p>
  }
}

view VerdictCard(job: Job, repair: Repair) {
  <div
    class="verdict"
    class.yes={repair.is_proven()}
    class.no={repair.verdict is :impossible}
    role="status"
  >
    <strong>{instructions.verdict(job, repair)}</strong>
    if repair.verdict is :proposed(offer) {
      <p>
        <span class="time">{instructions.bypass_time(offer)}</span>" "
        <span class="obstacles">{instructions.obstacles(job, offer.ends)}</span>
      </p>
    }
    if instructions.caveat(repair) is some(caveat) { <p>{caveat}</p> }
    <p>{instructions.next_action(job.cable, repair)}</p>
  </div>
}

view ConditionBadge(wire: Str, found: Condition) {
  match found {
    :good => <span class="badge success">"{wire}: good"</span>
    :failed => <span class="badge danger">"{wire}: failed"</span>
    :unproven => <span class="badge">"{wire}: not proven"</span>
  }
}
