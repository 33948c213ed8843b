import icons { Icon }
import widgets/tabs
import widgets/toasts
import ./cable_screen { CableScreen }
import ./search_screen { SearchScreen }
import ./session
import ./street { Street }

table Screen | label: Str {
  cable      | "Describe the cable"
  search     | "Find the break"
}

var screen = Screen.search

view Page() {
  <div class="page" id="top">
    <Masthead/>
    <main>
      <JobBar/>
      <Street job={session.current} step={session.step}/>
      <tabs.Panel id="screens">
        match @screen {
          :cable => <CableScreen job={session.current} on.done={show_advice()}/>
          :search => <SearchScreen job={session.current} step={session.step}/>
        }
      </tabs.Panel>
    </main>
    <toasts.ToastList/>
  </div>
}

fn show_advice() {
  @screen = :search
  Window.focus("advice")
  Window.scroll_to("top")
}

view JobBar() {
  <div class="job-bar">
    <tabs.Tabs
      id="screens"
      aria-label="Steps"
      items={Screen.all}
      selected={@screen}
      on.select={@screen = value}
    >
      view label(tab) { {tab.label} }
    </tabs.Tabs>
  </div>
}

view Masthead() {
  <header class="masthead dark">
    <div>
      <h1>"Which Cable Box Next"</h1>
      <button
        class="ghost icon"
        aria-label="Undo"
        title="Undo"
        disabled={not session.can_undo}
        on.click={session.undo_change()}
      >
        <Icon name={icons.undo_2}/>
      </button>
      <button
        class="ghost icon"
        aria-label="Redo"
        title="Redo"
        disabled={not session.can_redo}
        on.click={session.redo_change()}
      >
        <Icon name={icons.redo_2}/>
      </button>
    </div>
  </header>
}
