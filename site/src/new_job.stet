// The dialog that replaces the open job with a new one.
import widgets/dialog
import ./example
import ./job { Job }
import ./number_fields { read_or_explain }
import ./session
import ./span { Unit }

const count_label = "Boxes between the cabinet and the button"
const length_label = "A typical span's length"

pub view NewJobDialog(on.start, on.close) {
  var title = ""
  var typed_count = "12"
  var typed_length = "40"
  var unit = session.current.cable.unit

  fn start() {
    box_count = read_or_explain(count_label, :box_count, @typed_count) else return
    length = read_or_explain(length_label, :length, @typed_length) else return
    var job = Job.blank(@title, box_count, length, @unit)

    // How long things take depends on the technician more than on the street.
    timings = session.current.cable.timings
    job.change_timings(it => it = timings)
    open(job)
  }

  fn open(job: Job) {
    session.start(job)
    on.start()
  }

  <dialog.Dialog aria-labelledby="new-job" on.close={on.close()}>
    <form on.submit={start()}>
      <hgroup>
        <h2 id="new-job">"Start a new job"</h2>
        <p>"This replaces the job that's open. You'll describe each box and span next."</p>
      </hgroup>
      <label>"Where is the dead button?"<input value={edit @title}/></label>
      <label>{count_label}<input inputmode="numeric" value={edit @typed_count}/></label>
      <div class="columns" style.--column-width="8rem">
        <label>{length_label}<input inputmode="numeric" value={edit @typed_length}/></label>
        <label>
          "Unit"
          <select value={edit @unit}>
            for choice in Unit.all { <option value={choice.name}>{choice.name}</option> }
          </select>
        </label>
      </div>
      <footer>
        <button type="button" class="ghost" on.click={open(example.harbor_road())}>
          "Use the example"
        </button>
        <button type="button" on.click={on.close()}>"Cancel"</button>
        <button class="primary">"Start"</button>
      </footer>
    </form>
  </dialog.Dialog>
}
