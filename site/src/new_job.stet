// The dialog that replaces the open job with a new one.
import widgets/dialog
import ./cable { max_boxes }
import ./example
import ./job { Job }
import ./session
import ./span { Length, Unit }

type BoxCount = Int where 1 <= it <= max_boxes, "Enter a whole number from 1 to 50."

pub view NewJobDialog(on.start, on.close) {
  var title = ""
  var box_count: BoxCount? = 12
  var length: Length? = 40
  var unit = session.current.cable.unit

  fn start() {
    var job = Job.blank(@title, @box_count else return, @length else return, @unit)

    // How long things take depends on the technician more than on the street.
    timings = session.current.cable.timings
    job.change_timings(it => it = timings)
    open(job)
  }

  fn open(job: Job) {
    session.start(job)
    on.start()
  }

  <dialog.Dialog aria-labelledby="new-job" on.close={on.close()}>
    <form on.submit={start()}>
      <hgroup>
        <h2 id="new-job">"Start a new job"</h2>
        <p>"This replaces the job that's open. You'll describe each box and span next."</p>
      </hgroup>
      <label>"Where is the dead button?"<input value={edit @title}/></label>
      <label>
        "Boxes between the cabinet and the button"
        <input inputmode="numeric" required value={edit @box_count}/>
      </label>
      <div class="columns" style.--column-width="8rem">
        <label>
          "A typical span's length"<input inputmode="numeric" required value={edit @length}/>
        </label>
        <label>
          "Unit"
          <select value={edit @unit}>
            for choice in Unit.all { <option value={choice.name}>{choice.name}</option> }
          </select>
        </label>
      </div>
      <footer>
        <button type="button" class="ghost" on.click={open(example.harbor_road())}>
          "Use the example"
        </button>
        <button type="button" on.click={on.close()}>"Cancel"</button>
        <button class="primary">"Start"</button>
      </footer>
    </form>
  </dialog.Dialog>
}
