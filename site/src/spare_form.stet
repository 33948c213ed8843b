// The form for a spare's test, and what she has entered in it.
import ./bypass { SpareTest }
import ./cable { Place }
import ./job { Job, SpareResult }
import ./session
import ./stretch { Stretch }
import ./words

type Outcome = good | failed

// The ends are places, so that they mean the same if the boxes are renumbered.
data Entry { wire: Text, from: Place, to: Place, outcome: Outcome? = none }

fn Entry.can_be_chosen(self, job: Job) -> Bool {
  job.spares.has(@wire)
    and [@from, @to].all(
      end => job.cable.point_of(end) is some(point) and job.cable.can_reach(point)
    )
}

// This is kept outside the view, which comes and goes with the screen and with a conflict.
var entered: Entry? = none

live is_lost = @entered is some(entry) and not entry.can_be_chosen(session.current)

// This is none until she changes the form.
live own: Entry? = if @is_lost { none } else { @entered }

// Otherwise it would come back with its spare or its end, and with an outcome already chosen.
task clear_once_lost {
  run while @is_lost

  @entered = none
}

task clear_for_each_job {
  restart on session.current.id

  @entered = none
}

pub view SpareForm(job: Job, suggested: Str, ends: Stretch, gap: Stretch) {
  // The form follows the suggestion only until she changes it. After that, following it would
  // record her outcome for a wire or a stretch that she didn't test.
  live entry = @own else Entry {
    wire: suggested,
    from: job.cable.place_at(ends.from),
    to: job.cable.place_at(ends.to),
  }

  live from = job.cable.point_of(@entry.from) else panic("an entry's ends are on the cable")
  live to = job.cable.point_of(@entry.to) else panic("an entry's ends are on the cable")

  fn record() {
    is_good = (@entry.outcome else return) == :good
    measured = SpareResult { wire: @entry.wire, from: @entry.from, to: @entry.to, is_good }
    @entered = none
    session.change(it => it.record_spare(measured))
    Window.focus("bypass")
  }

  <form on.submit={record()}>
    <label>
      "Spare"
      <select value={@entry.wire} on.change={@entered = Entry { ..@entry, wire: value }}>
        for spare in job.spares { <option value={spare}>{spare}</option> }
      </select>
    </label>
    <label>
      "Outcome"
      <select value={@entry.outcome} on.change={@entered = Entry { ..@entry, outcome: value }}>
        <option value="">"Choose one"</option>
        <option value="good">"Good"</option>
        <option value="failed">"Failed"</option>
      </select>
    </label>
    <EndField
      label="Tested from"
      job={job}
      point={@from}
      on.change={@entered = Entry { ..@entry, from: value }}
    />
    <EndField
      label="Tested to"
      job={job}
      point={@to}
      on.change={@entered = Entry { ..@entry, to: value }}
    />
    <div class="row">
      <button class="primary" disabled={@entry.outcome is none or @from == @to}>
        "Record spare"
      </button>
      <span class="read-back" role="status">
        if @entry.outcome is some(outcome) and @from != @to {
          over = Stretch { from: min(@from, @to), to: max(@from, @to) }
          taken = SpareTest { wire: @entry.wire, over, is_good: outcome == :good }
          "{taken.wire}: {words.spare_test(job.cable, taken)}"
        }
      </span>
      if @from == @to {
        <small class="danger">"Choose two different places."</small>
      } else if min(@from, @to) > gap.from or max(@from, @to) < gap.to {
        <small class="warning">"That doesn't cover the whole gap."</small>
      }
    </div>
  </form>
}

view EndField(label: Str, job: Job, point: Size, on.change: Place) {
  <label>
    {label}
    <select value={point} on.change={on.change(job.cable.place_at(value))}>
      for choice in 0..=job.cable.span_count() if job.cable.can_reach(choice) {
        <option value="{choice}">{words.title(job.cable, choice)}</option>
      }
    </select>
  </label>
}
