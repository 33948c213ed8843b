// Reports results that one break can't explain, and suggests what to check.
import ./instructions
import ./job { Job }
import ./readings { Conflict }
import ./words

pub view ConflictCard(job: Job, conflict: Conflict) {
  <section class="panel advice conflict">
    <hgroup>
      <p class="eyebrow">"Stop and check"</p>
      <h2 id="advice" tabindex="-1">"One break can't explain these results"</h2>
    </hgroup>
    <p class="alert warning">{words.conflict(conflict)}</p>
    <ul>
      match conflict {
        :open_both_ways(_) => {
          <li>"Check your meter's leads, and its ground at that box."</li>
          <li>"Check that the straps at the cabinet and the button are still on."</li>
          <li>"If all that is sound, search each side of the box as a job of its own."</li>
        }
        :continuous_both_ways(_) => {
          <li>"Check that you metered the button's wire, and not its neighbor."</li>
          <li>
            "A splice that you parted may have been the fault. Remake it, and try the button."
          </li>
          <li>
            "Otherwise suspect the button itself, a short to ground, or a break that comes and goes."
          </li>
        }
        :disagreement(_, _) => {
          <li>"Check whether the two directions were swapped at one of the tests."</li>
          <li>"Check that every splice that you parted was joined again."</li>
          <li>"Otherwise suspect a short to ground, or a break that comes and goes."</li>
        }
      }
    </ul>
    if instructions.lane_warning_for_conflict(job) is some(warning) {
      <p><strong>{warning}</strong></p>
    }
    <p>"If a result was wrong, remove it under Results, and the search goes on."</p>
  </section>
}
