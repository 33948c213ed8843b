// The field that lists the cable's spare wires.
import text_search
import widgets/combobox { MultiSelect, Option }
import ./session

const usual_colors: List<Text> = [
  "Black", "White", "Red", "Green", "Orange", "Blue", "Brown", "Yellow", "White/black", "Red/black",
]

fn option(wire: Str) -> Option { Option { value: wire, label: wire } }

pub view SparesField(spares: [Text]) {
  var typed = ""

  <div class="stack" style.gap="0.35rem">
    <label for="spares">"Spare wires in the cable"</label>
    <MultiSelect
      id="spares"
      placeholder="Add one"
      chosen={spares.map(wire => option(wire))}
      options={usual_colors.filter(it => text_search.contains(it, @typed)).map(it => option(it))}
      allows_custom={true}
      on.search={@typed = value}
      on.change={session.change(it => it.change_spares(spares, value.map(chosen => chosen.value)))}
    />
  </div>
}
