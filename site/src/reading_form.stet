// Asks what the meter showed at one box, and records it.
import ./job { BoxResult }
import ./readings { Continuity }
import ./session

// Give this a `key` for each box, so that half an answer is never carried over to another.
pub view ReadingForm(box_id: Int, on.record, children: view()) {
  var toward_cabinet: Continuity? = none
  var toward_button: Continuity? = none

  fn record() {
    (some(cabinet_side), some(button_side)) = (@toward_cabinet, @toward_button) else return
    measured = BoxResult { box_id, toward_cabinet: cabinet_side, toward_button: button_side }
    on.record()
    session.change(it => it.record(measured))
    Window.focus("advice")
  }

  <form on.submit={record()}>
    <div class="sides">
      <Side label="Toward the cabinet" chosen={edit @toward_cabinet}/>
      <Side label="Toward the button" chosen={edit @toward_button}/>
    </div>
    <div class="row">
      <button class="primary" disabled={@toward_cabinet is none or @toward_button is none}>
        "Record result"
      </button>
      children()
    </div>
  </form>
}

view Side(label: Str, edit chosen: Continuity?) {
  <fieldset>
    <legend>{label}</legend>
    <div class="answers">
      for answer in Continuity.all {
        <button
          type="button"
          class={answer.name}
          aria-label="{label}: {answer.name}"
          aria-pressed={@chosen == some(answer)}
          on.click={@chosen = answer}
        >
          <span class="meter">
            if answer == :open { "OL" } else { "low Ω" }
          </span>
          if answer == :open { "Open" } else { "Continuous" }
        </button>
      }
    </div>
  </fieldset>
}
