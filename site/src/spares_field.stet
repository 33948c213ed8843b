// The field that lists the cable's spare wires.
import widgets/combobox { MultiSelect, Option }
import ./session

pub view SparesField(spares: [Text]) {
  <div class="stack" style.gap="0.35rem">
    <label for="spares">"Spare wires in the cable"</label>
    // It suggests nothing, since Enter would list the first suggestion in place of what she typed.
    <MultiSelect
      id="spares"
      placeholder="Add one"
      chosen={spares.map(wire => Option { value: wire, label: wire })}
      options={[]}
      allows_custom={true}
      on.change={session.change(it => it.change_spares(spares, value.map(chosen => chosen.value)))}
    />
  </div>
}
