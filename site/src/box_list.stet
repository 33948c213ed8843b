// The boxes in order from the cabinet, with the questions about each span between them.
import icons { Icon }
import extra/sortable { Sortable }
import widgets/toasts
import ./cable { Access, Cable, Place, RoadBox, max_boxes }
import ./number_fields { NumberField }
import ./session
import ./span { Hazard, Length, Span, max_length }
import ./symbols { HazardIcon }
import ./words

pub view BoxList(cable: Cable) {
  <section class="panel" tabindex="-1">
    <hgroup>
      <h2>"Boxes and spans"</h2>
      <p>
        "How long is each span? Has anyone dug there lately, does it flood, or has it been spliced before?"
      </p>
    </hgroup>
    <div>
      <div class="terminal">"Cabinet"</div>
      <Sortable
        items={cable.boxes}
        id={box => box.id}
        name={box => if box.landmark.is_blank() { "Unnamed box" } else { box.landmark }}
        label="Boxes, from the cabinet to the button"
        by_handle_only={true}
        on.move={session.change(it => it.move_box(value))}
      >
        view row(box) { <BoxRow cable={cable} box={box}/> }
      </Sortable>
      <div class="last-span"><SpanFields cable={cable} end={:button} span={cable.last_span}/></div>
      <div class="terminal">"Button"</div>
    </div>
    <AddBox is_full={cable.boxes.size == max_boxes}/>
  </section>
}

view BoxRow(cable: Cable, box: RoadBox) {
  (id, number) = (box.id, cable.point_of(:box(box.id)) else return)

  <div class="leg">
    <SpanFields cable={cable} end={:box(id)} span={box.span}/>
    <div class="box-fields">
      <span class="numeral">"{number}"</span>
      <input
        class="landmark"
        aria-label="Landmark of box {number}"
        placeholder="Landmark"
        value={box.landmark}
        on.change={change_box(id, it => it.landmark = value.trim())}
      />
      <select
        aria-label="Access to box {number}"
        value={box.access}
        on.change={change_box(id, it => it.access = value)}
      >
        for access in Access.all { <option value={access.name}>{access.label}</option> }
      </select>
      <label>
        <input
          type="checkbox"
          aria-label="Unreachable: box {number}"
          checked={box.is_marked}
          on.change={session.change(it => it.set_marked(id, checked))}
        />
        "Unreachable"
      </label>
      <button class="ghost icon" aria-label="Remove box {number}" on.click={remove_box(id, number)}>
        <Icon name={icons.trash_2}/>
      </button>
    </div>
  </div>
}

// `end` is the place that the span leads to, coming from the cabinet.
view SpanFields(cable: Cable, end: Place, span: Span) {
  point = cable.point_of(end) else return
  (start, name) = (cable.place_at(point - 1), words.place(cable, point))

  <div class="span-fields">
    <label>
      <NumberField
        label="Length before {name}"
        quantity={:length}
        number={span.length}
        on.change={change_span(start, end, it => it.length = value)}
      />
      "{cable.unit.symbol} from {words.place(cable, point - 1)}"
    </label>
    <div class="hazards">
      for hazard in Hazard.all {
        is_present = span.hazards.has(hazard)
        <button
          class="small"
          aria-label="{hazard.label} before {name}"
          aria-pressed={is_present}
          on.click={change_span(start, end, it => it.set_hazard(hazard, not is_present))}
        >
          <HazardIcon hazard={hazard}/>{hazard.label}
        </button>
      }
    </div>
  </div>
}

view AddBox(is_full: Bool) {
  var landmark = ""

  fn add() {
    typed = replace(edit @landmark, "")

    // Another tab may still show a box that has gone, so an id is never used again. A counter
    // wouldn't do, since Undo would wind it back.
    id = Random.below(1 << 52)
    session.change(it => it.add_box(id, typed))
  }

  <form class="add" on.submit={add()}>
    <input
      aria-label="Landmark of the next box"
      placeholder="Landmark of the next box"
      value={edit @landmark}
    />
    <button disabled={is_full}><Icon name={icons.plus}/>"Add a box"</button>
  </form>
  if is_full {
    <p class="muted">"The page can plan for up to {max_boxes} boxes."</p>
  }
}

fn change_box(id: Int, make_change: pure fn(edit RoadBox)) {
  session.change(it => it.change_box(id, make_change))
}

fn change_span(start: Place, end: Place, make_change: pure fn(edit Span)) {
  session.change(it => {
    // If another tab has removed the box at its start, the span is now part of a longer one.
    if not it.cable.has(start) { return }
    match end {
      :box(id) => it.change_box(id, box => make_change(edit box.span))
      else => it.change_last_span(make_change)
    }
  })
}

fn remove_box(id: Int, number: Size) {
  var joined: Length? = none
  session.change(it => joined = it.remove_box(id)) catch e {
    unit = session.current.cable.unit
    toasts.show(
      "Box {number} wasn't removed. Its two spans add up to {words.length(e.length, unit)}, and a span can be at most {words.length(max_length, unit)}.",
      kind: :warning,
      duration: 10s,
    )

    return
  }

  length = words.length(joined else return, session.current.cable.unit)
  toasts.show(
    "Removed box {number} and any tests made there. Its two spans were joined into one of {length}. A spare's failure still counts."
  )
}
