// The spare's test that she's entering. It's kept outside the views, since its form comes and goes
// with the screen and with a conflict.
import ./cable { Place }
import ./job { Job }
import ./session

pub type Outcome = good | failed

// The ends are places, so that they mean the same if the boxes are renumbered.
pub data Entry { wire: Text, from: Place, to: Place, outcome: Outcome? = none }

fn Entry.can_be_chosen(self, job: Job) -> Bool {
  job.spares.has(@wire)
    and [@from, @to].all(
      end => job.cable.point_of(end) is some(point) and job.cable.can_reach(point)
    )
}

var entered: Entry? = none

live is_lost = @entered is some(entry) and not entry.can_be_chosen(session.current)

// This is none until she changes the form.
pub live own: Entry? = if @is_lost { none } else { @entered }

pub fn set(entry: Entry) { @entered = entry }

pub fn clear() { @entered = none }

// Otherwise it would come back with its spare or its end, and with an outcome already chosen.
task clear_once_lost {
  run while @is_lost

  clear()
}

task clear_for_each_job {
  restart on session.current.id

  clear()
}
