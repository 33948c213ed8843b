// Says whether a spare wire can bypass the fault, and asks for the tests that would settle it.
import ./bypass { Condition, SpareTest, condition }
import ./cable { Place, RoadBox }
import ./instructions
import ./job { Job, Repair, SpareResult }
import ./session
import ./spare_entry { Entry }
import ./spares_field { SparesField }
import ./stretch { Stretch }
import ./words

// There's a requested box just while the search goes on.
pub view BypassPanel(job: Job, repair: Repair, requested: RoadBox?) {
  <section class="panel bypass">
    if requested is some(box) {
      slow_box_id = if box.access == :sidewalk { none } else { some(box.id) }

      // The key opens it again for each box that's slow to get at, though she shut it for the last.
      <details class="early" key={slow_box_id} open={slow_box_id is not none or repair.is_proven()}>
        <summary id="bypass">"Bypass it now?"</summary>
        <Proposal job={job} repair={repair}/>
      </details>
    } else {
      <h2 id="bypass" tabindex="-1">"Can a spare wire bypass it?"</h2>
      <Proposal job={job} repair={repair}/>
    }
  </section>
}

view Proposal(job: Job, repair: Repair) {
  live suggested: Text? = match repair.verdict {
    :proposed(offer) => offer.wire
    :find_span_first => job.spares[0]
    :list_spares | :impossible => none
  }

  <div class="proposal">
    if instructions.first_warning_for_spare(job) is some(warning) {
      <p class="alert warning">{warning}</p>
    }
    if instructions.reconnection_warning_for_spare(job, repair) is some(warning) {
      <p class="alert warning" role="alert">{warning}</p>
    }
    <VerdictCard job={job} repair={repair}/>
    <WhyWider job={job} repair={repair}/>
    <div class="row conditions">
      for wire in job.spares {
        <ConditionBadge wire={wire} found={condition(wire, repair.ends(), job.spare_tests())}/>
      }
    </div>
    if @suggested is some(wire) {
      <details open={repair.needs_spare_test()}>
        <summary>"Record a spare's test"</summary>
        <SpareForm job={job} suggested={wire} ends={repair.ends()} gap={repair.gap}/>
      </details>
    }
    <SparesField spares={job.spares}/>
  </div>
}

view WhyWider(job: Job, repair: Repair) {
  if repair.gap != repair.fault {
    if not repair.is_searching {
      <p>"The gap is wider than the fault, because a box beside it is unreachable."</p>
    } else if repair.verdict is :proposed(_) {
      <p>"The gap is wider than the suspect spans, because a box beside them is unreachable."</p>
    }
  }
  if repair.ends() != repair.gap {
    <p>
      "These wider ends are quicker than a bypass {words.between(job.cable, repair.gap)}, "
      "the nearest places that can be reached."
    </p>
  }
}

view VerdictCard(job: Job, repair: Repair) {
  <div
    class="verdict"
    class.yes={repair.is_proven()}
    class.no={repair.verdict is :impossible}
    role="status"
  >
    <strong>{instructions.verdict(job, repair)}</strong>
    if repair.verdict is :proposed(offer) {
      <p>
        <span class="time">{instructions.bypass_time(offer)}</span>" "
        <span class="obstacles">{instructions.obstacles(job, offer.ends)}</span>
      </p>
    }
    if instructions.caveat(repair) is some(caveat) { <p>{caveat}</p> }
    <p>{instructions.next_action(job.cable, repair)}</p>
  </div>
}

view ConditionBadge(wire: Str, found: Condition) {
  match found {
    :good => <span class="badge success">"{wire}: good"</span>
    :failed => <span class="badge danger">"{wire}: failed"</span>
    :unproven => <span class="badge">"{wire}: not proven"</span>
  }
}

view SpareForm(job: Job, suggested: Str, ends: Stretch, gap: Stretch) {
  // The form follows the suggestion only until she changes it. After that, following it would
  // record her outcome for a wire or a stretch that she didn't test.
  live entry = spare_entry.own else Entry {
    wire: suggested,
    from: job.cable.place_at(ends.from),
    to: job.cable.place_at(ends.to),
  }

  live from = job.cable.point_of(@entry.from) else panic("an entry's ends are on the cable")
  live to = job.cable.point_of(@entry.to) else panic("an entry's ends are on the cable")

  fn record() {
    is_good = (@entry.outcome else return) == :good
    measured = SpareResult { wire: @entry.wire, from: @entry.from, to: @entry.to, is_good }
    spare_entry.clear()
    session.change(it => it.record_spare(measured))
    Window.focus("bypass")
  }

  <form on.submit={record()}>
    <label>
      "Spare"
      <select value={@entry.wire} on.change={spare_entry.set(Entry { ..@entry, wire: value })}>
        for spare in job.spares { <option value={spare}>{spare}</option> }
      </select>
    </label>
    <label>
      "Outcome"
      <select
        value={@entry.outcome}
        on.change={spare_entry.set(Entry { ..@entry, outcome: value })}
      >
        <option value="">"Choose one"</option>
        <option value="good">"Good"</option>
        <option value="failed">"Failed"</option>
      </select>
    </label>
    <EndField
      label="Tested from"
      job={job}
      point={@from}
      on.change={spare_entry.set(Entry { ..@entry, from: value })}
    />
    <EndField
      label="Tested to"
      job={job}
      point={@to}
      on.change={spare_entry.set(Entry { ..@entry, to: value })}
    />
    <div class="row">
      <button class="primary" disabled={@entry.outcome is none or @from == @to}>
        "Record spare"
      </button>
      <span class="read-back" role="status">
        if @entry.outcome is some(outcome) and @from != @to {
          over = Stretch { from: min(@from, @to), to: max(@from, @to) }
          taken = SpareTest { wire: @entry.wire, over, is_good: outcome == :good }
          "{taken.wire}: {words.spare_test(job.cable, taken)}"
        }
      </span>
      if @from == @to {
        <small class="danger">"Choose two different places."</small>
      } else if min(@from, @to) > gap.from or max(@from, @to) < gap.to {
        <small class="warning">"That doesn't cover the whole gap."</small>
      }
    </div>
  </form>
}

view EndField(label: Str, job: Job, point: Size, on.change: Place) {
  <label>
    {label}
    <select value={point} on.change={on.change(job.cable.place_at(value))}>
      for choice in 0..=job.cable.span_count() if job.cable.can_reach(choice) {
        <option value="{choice}">{words.title(job.cable, choice)}</option>
      }
    </select>
  </label>
}
