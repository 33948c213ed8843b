// The end of the search: where the break is.
import ./job { Job }
import ./stretch { Stretch }
import ./words

pub view FaultCard(job: Job, fault: Stretch) {
  <section class="panel advice fault">
    <hgroup>
      <p class="eyebrow">
        if job.results.is_empty() {
          "No box to test"
        } else if fault.span_count() == 1 {
          "Faulty span found"
        } else {
          "Narrowed as far as it can be"
        }
      </p>
      <h2 id="advice" tabindex="-1">{words.finding(job, fault)}</h2>
      <p>{words.extent(job.cable, fault)}</p>
    </hgroup>
    <Cautions job={job} fault={fault}/>
  </section>
}

view Cautions(job: Job, fault: Stretch) {
  if fault.span_count() > 1 {
    <p class="alert warning">
      "That's {fault.span_count()} spans. Only a test at an unreachable box could tell them apart."
    </p>
  }

  // No current has passed through the strap at an end that's still suspect.
  for end in [0, job.cable.span_count()] if end == fault.from or end == fault.to {
    <p class="alert">
      "Check the ground strap at {words.place(job.cable, end)}. A loose one reads just like this break."
    </p>
  }
}
