// A dialog for a test that the page didn't request. The technician knows the street best.
import widgets/dialog
import ./cable { Cable }
import ./reading_form { ReadingForm }
import ./words

var is_open = false
var chosen_id: Int? = none

pub fn ask(box_id: Int?) {
  @chosen_id = box_id
  @is_open = true
}

pub view OtherTestDialog(cable: Cable) {
  // Another tab may remove the chosen box, or make it unreachable.
  live testable_id = cable.reachable_ids().first_where(id => id == @chosen_id)

  // The view starts over with each job, but the file's vars don't.
  task start_closed { @is_open = false }

  if not @is_open { return }
  <dialog.Dialog aria-labelledby="other-test" on.close={@is_open = false}>
    <div class="stack">
      <h2 id="other-test">"Record a test"</h2>
      <label>
        "Tested at"
        <select value={@testable_id} on.change={@chosen_id = value}>
          <option value="">"Choose a box"</option>
          for index, box in cable.boxes if cable.can_reach(index + 1) {
            <option value="{box.id}">{words.title(cable, index + 1)}</option>
          }
        </select>
      </label>
      if @testable_id is some(box_id) {
        <ReadingForm key={box_id} box_id={box_id} on.record={@is_open = false}>
          <Cancel/>
        </ReadingForm>
      } else {
        <div class="row"><Cancel/></div>
      }
    </div>
  </dialog.Dialog>
}

view Cancel() {
  <button type="button" on.click={@is_open = false}>"Cancel"</button>
}
