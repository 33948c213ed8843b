// The results so far, with what each one cleared.
import icons { Icon }
import widgets/toasts
import ./job { BoxResult, Job, SpareResult }
import ./other_test
import ./report
import ./session
import ./words

pub view ResultsPanel(job: Job) {
  live taken = job.readings()

  <section class="panel results" tabindex="-1">
    <h2>"Results"</h2>
    if @taken.is_empty() {
      <p class="muted">"None yet. Each one will be listed here, with the spans that it cleared."</p>
    }
    <ol class="entries">
      for index, reading in @taken key (index, reading.box) {
        <Entry
          title={words.title(job.cable, reading.box)}
          name="result {index + 1}"
          on.remove={remove(index, job.results[index])}
        >
          <span>{words.reading(reading)}</span>
          <small>{words.effect(job.cable, @taken, index)}</small>
        </Entry>
      }
      for index, spare in job.spare_tests() key (index, spare.wire) {
        <Entry
          title="Spare: {spare.wire}"
          name="spare test {index + 1}"
          on.remove={remove_spare_test(index, job.spare_results[index])}
        >
          <span>{words.spare_test(job.cable, spare)}</span>
        </Entry>
      }
    </ol>
    if not job.cable.reachable_ids().is_empty() {
      <button on.click={other_test.ask(none)}>"Record a test at another box"</button>
    }
    <button class="ghost" on.click={copy_report()}>
      <Icon name={icons.copy_icon}/>"Copy a report"
    </button>
  </section>
}

action copy_report() {
  skip if running

  if await Clipboard.write(report.write(session.current)) {
    toasts.show("The report is copied.", kind: :success)
  } else {
    toasts.show("This browser wouldn't copy the report.", kind: :error)
  }
}

fn remove(index: Size, shown: BoxResult) { session.change(it => it.remove_result(index, shown)) }

fn remove_spare_test(index: Size, shown: SpareResult) {
  session.change(it => it.remove_spare_result(index, shown))
}

view Entry(title: Str, name: Str, on.remove, children: view()) {
  <li>
    <div><strong>{title}</strong>children()</div>
    <button class="ghost icon" aria-label="Remove {name}" on.click={on.remove()}>
      <Icon name={icons.x}/>
    </button>
  </li>
}
