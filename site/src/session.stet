// The job that's open. It's saved at each change, since a phone may drop the page at any time.
import page
import storage
import extra/undo
import widgets/toasts
import ./example
import ./job { Job }

var history = undo.History<Job>.new(max_steps: 200)

// Earlier versions of the page saved the job here. It's only read, until there's a newer save.
live saved_earlier = storage.slot("job", example.harbor_road())

// Only the :unsent area keeps the last minute's saves if the browser is killed.
// If another tab changes the job, undoing here would erase that tab's work.
live saved =
  storage.slot("job", @saved_earlier.value, area: :unsent, on.outside_change: @history.clear())

pub live current = @saved.value
pub live step = @current.step()
pub live repair = @current.current_repair()

pub live is_unreadable =
  @saved.is_unreadable or (@saved.found is none and @saved_earlier.is_unreadable)

pub live can_undo = @history.can_undo()
pub live can_redo = @history.can_redo()

// A phone freezes a tab that's out of sight, and it then misses what other tabs save.
task catch_up {
  loop {
    await Window.wait_for(["visibilitychange"])
    @saved.read_again()
  }
}

pub fn start(job: Job) {
  id = page.uuid()
  @saved.read_again()
  save(it => it = job.with_id(id))
}

// Edits the job that's shown, along with whatever another tab has done to it meanwhile. If that tab
// has started another job, the edit wasn't meant for it. An edit that fails saves nothing.
pub fn change<E>(make_change: fn(edit Job) fails E) fails E {
  shown = copy @saved.value
  @saved.read_again()
  latest = copy @saved.value
  if latest.id == shown.id { save(make_change) }
  if latest != shown and @saved.value == latest {
    toasts.show(
      "That did nothing, because another tab had changed the job.",
      kind: :warning,
      duration: 0s,
    )
  }
}

// Every change goes through here, so every change can be undone.
fn save<E>(make_change: fn(edit Job) fails E) fails E {
  var changed = copy @saved.value
  @history.change(edit changed, make_change)
  @saved.set(changed)
}

// These look for another tab's changes first, since those clear the history.
pub fn undo_change() {
  @saved.read_again()
  var changed = copy @saved.value
  if @history.undo(edit changed) { @saved.set(changed) }
}

pub fn redo_change() {
  @saved.read_again()
  var changed = copy @saved.value
  if @history.redo(edit changed) { @saved.set(changed) }
}
