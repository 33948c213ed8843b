import icons { Icon }
import widgets/tabs
import widgets/toasts
import widgets/tooltips
import ./cable_screen { CableScreen }
import ./example
import ./new_job { NewJobDialog }
import ./search_screen { SearchScreen }
import ./session
import ./street { Street }

table Screen | label: Str {
  cable      | "Describe the cable"
  search     | "Find the break"
}

var screen = Screen.search
var is_starting_job = false

view Page() {
  <div class="page" id="top">
    <Masthead/>
    <main>
      if session.is_unreadable {
        <p class="alert warning" role="alert">
          "The saved job couldn't be read, so this isn't your latest work."
        </p>
      }
      <JobBar/>
      <Street job={session.current} step={session.step} repair={session.repair}/>
      // The key keeps what's half entered for one job from being carried into the next.
      <tabs.Panel id="screens" key={session.current.id}>
        match @screen {
          :cable => <CableScreen job={session.current} on.done={show_advice()}/>
          :search => <SearchScreen
            job={session.current}
            step={session.step}
            repair={session.repair}
          />
        }
      </tabs.Panel>
    </main>
    if @is_starting_job {
      <NewJobDialog on.start={describe_new_job()} on.close={@is_starting_job = false}/>
    }
    <toasts.ToastList/>
    <tooltips.Tooltips/>
  </div>
}

fn describe_new_job() {
  @is_starting_job = false
  @screen = :cable
  Window.scroll_to("top")
}

fn show_advice() {
  @screen = :search
  Window.focus("advice")
  Window.scroll_to("top")
}

view JobBar() {
  <div class="job-bar">
    <tabs.Tabs
      id="screens"
      aria-label="Steps"
      items={Screen.all}
      selected={@screen}
      on.select={@screen = value}
    >
      view label(tab) { {tab.label} }
    </tabs.Tabs>
    if session.current.title == example.title {
      <p class="welcome">
        "In this example, a crossing's button is dead. Try some results, or "
        <button class="link" on.click={@is_starting_job = true}>"list your own boxes"</button>"."
      </p>
    } else {
      <p class="job-title">{session.current.title}</p>
    }
  </div>
}

view Masthead() {
  <header class="masthead dark">
    <div>
      <h1>"Which Cable Box Next"</h1>
      <button
        class="ghost icon"
        aria-label="Undo"
        data-tip="Undo"
        disabled={not session.can_undo}
        on.click={session.undo_change()}
      >
        <Icon name={icons.undo_2}/>
      </button>
      <button
        class="ghost icon"
        aria-label="Redo"
        data-tip="Redo"
        disabled={not session.can_redo}
        on.click={session.redo_change()}
      >
        <Icon name={icons.redo_2}/>
      </button>
      <button class="small" on.click={@is_starting_job = true}>"New job"</button>
    </div>
  </header>
}
