// The screen on which the technician describes the cable.
import ./box_list { BoxList }
import ./cable { Minutes, Pace, Timings }
import ./job { Job }
import ./number_fields { NumberField }
import ./session
import ./span { Hazard, Unit, wet_splice_meters }
import ./spares_field { SparesField }

pub view CableScreen(job: Job, on.done) {
  <div class="two-columns">
    <div>
      <BoxList cable={job.cable}/>
      <button class="primary" on.click={on.done()}>"Show me where to test"</button>
    </div>
    <div>
      <JobFields job={job}/>
      <TimingFields timings={job.cable.timings}/>
      <HowSpansAreJudged/>
    </div>
  </div>
}

view JobFields(job: Job) {
  <section class="panel">
    <h2>"This job"</h2>
    <label>
      "Location"
      <input value={job.title} on.change={session.change(it => it.title = value.trim())}/>
    </label>
    <label>
      "The lengths are in"
      <select value={job.cable.unit} on.change={session.change(it => it.set_unit(value))}>
        for unit in Unit.all { <option value={unit.name}>{unit.name}</option> }
      </select>
    </label>
    <SparesField spares={job.spares}/>
  </section>
}

view TimingFields(timings: Timings) {
  <section class="panel">
    <h2>"How long things take"</h2>
    <label>
      "Walking pace"
      <select value={timings.pace} on.change={change_timings(it => it.pace = value)}>
        for pace in Pace.all {
          <option value={pace.name}>"{pace.label}, {pace.meters_a_minute} m a minute"</option>
        }
      </select>
    </label>
    <MinutesField
      label="Minutes to test at a box"
      minutes={timings.testing}
      on.change={change_timings(it => it.testing = value)}
    />
    <MinutesField
      label="Extra minutes to free a lid"
      minutes={timings.freeing_lid}
      on.change={change_timings(it => it.freeing_lid = value)}
    />
    <MinutesField
      label="Extra minutes to close a lane"
      minutes={timings.closing_lane}
      on.change={change_timings(it => it.closing_lane = value)}
    />
    <MinutesField
      label="Minutes to splice a spare at one end"
      minutes={timings.splicing}
      on.change={change_timings(it => it.splicing = value)}
    />
  </section>
}

fn change_timings(make_change: pure fn(edit Timings)) {
  session.change(it => it.change_timings(make_change))
}

view MinutesField(label: Str, minutes: Minutes, on.change: Minutes) {
  <label>
    {label}
    <NumberField label={label} quantity={:minutes} number={minutes} on.change={on.change(value)}/>
  </label>
}

view HowSpansAreJudged() {
  <section class="panel">
    <h2>"How the spans are judged"</h2>
    <p class="muted">
      "A longer span is likelier to hold the break, and its history counts as more length."
    </p>
    <ul class="list">
      for hazard in Hazard.all { <li><div>{hazard.label}</div>"+{hazard.meters} m"</li> }
      <li><div>"Flooding and a splice together"</div>"+{wet_splice_meters} m more"</li>
    </ul>
    <p class="muted">
      "These are rules of thumb. They change the order of the tests, but only a result clears a span."
    </p>
  </section>
}
