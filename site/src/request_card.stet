// Tells the technician which box to test, and asks for the result.
import icons { Icon }
import widgets/menus
import ./cable { RoadBox }
import ./instructions
import ./job { Job }
import ./planner { Candidate }
import ./reading_form { ReadingForm }
import ./session
import ./words

pub view RequestCard(job: Job, best: Candidate) {
  box = job.cable.box_at(best.box) else return

  <section class="panel advice">
    if instructions.reconnection_warning_at_box(job) is some(warning) {
      <p class="alert warning" role="alert">{warning}</p>
    }
    <hgroup aria-live="polite">
      <p class="eyebrow">"Test next"</p>
      <h2 id="advice" tabindex="-1">{words.title(job.cable, best.box)}</h2>
    </hgroup>
    <Costs job={job} best={best} box={box}/>
    if instructions.first_warning_at_box(job) is some(warning) {
      <p class="alert warning">{warning}</p>
    }
    <p>"At the box, part the wire's splice, meter each half to ground, and join it again."</p>
    <ReadingForm key={box.id} box_id={box.id}>
      <menus.Menu class="ghost">
        view label() { <Icon name={icons.ban}/>"It's unreachable" }
        <menus.MenuItem on.click={skip(box.id, is_there: false)}>
          "I can't get there"
        </menus.MenuItem>
        <menus.MenuItem on.click={skip(box.id, is_there: true)}>
          "I'm there, but can't open it"
        </menus.MenuItem>
      </menus.Menu>
    </ReadingForm>
  </section>
}

fn skip(box_id: Int, is_there: Bool) {
  session.change(it => {
    it.set_marked(box_id, true)
    if is_there { it.stand_at(:box(box_id)) }
  })

  Window.focus("advice")
}

view Costs(job: Job, best: Candidate, box: RoadBox) {
  live from = job.standing_point()
  live survey = job.cable.survey()

  <dl class="costs">
    <div>
      <dt>"Walk from {words.place(job.cable, @from)}"</dt>
      <dd>{words.minutes(@survey.walk_seconds(@from, best.box))}</dd>
      <dd>{words.way(job.cable, @from, best.box)}</dd>
    </div>
    <div>
      <dt>"At the box"</dt>
      <dd>{words.minutes(@survey.visit_seconds(best.box, best.box))}</dd>
      <dd>
        match box.access {
          :sidewalk => "no lane closure"
          :buried => "free the lid first"
          :in_lane => <strong class="warning">"close the lane first"</strong>
        }
      </dd>
    </div>
    <div>
      <dt>"To finish"</dt>
      <dd>{words.minutes(job.expected_seconds(best))}</dd>
      <dd>"on average, this test included"</dd>
    </div>
  </dl>
}
