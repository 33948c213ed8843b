// The results so far, with what each one cleared.
import icons { Icon }
import ./job { Job }
import ./other_test
import ./session
import ./words

pub view ResultsPanel(job: Job) {
  live taken = job.readings()

  <section class="panel results" tabindex="-1">
    <h2>"Results"</h2>
    if @taken.is_empty() { <Preparation/> }
    <ol class="entries">
      for index, reading in @taken key (index, reading.box) {
        <li>
          <div>
            <strong>{words.title(job.cable, reading.box)}</strong>
            <span>{words.reading(reading)}</span>
            <small>{words.effect(job.cable, @taken, index)}</small>
          </div>
          <button
            class="ghost icon"
            aria-label="Remove result {index + 1}"
            on.click={remove(index)}
          >
            <Icon name={icons.x}/>
          </button>
        </li>
      }
    </ol>
    if job.cable.boxes.any(box => not box.is_unreachable) {
      <button on.click={other_test.ask(none)}>"Record a test at another box"</button>
    }
  </section>
}

fn remove(index: Size) { session.change(it => _ = it.results.remove(index)) }

view Preparation() {
  <p class="muted">"None yet. Before the first test:"</p>
  <ol>
    <li>"Disconnect the cable, and prove it dead."</li>
    <li>"Strap the dead wire to ground, at the cabinet and at the button."</li>
  </ol>
}
