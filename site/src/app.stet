import icons { Icon }
import ./search_screen { SearchScreen }
import ./session
import ./street { Street }

view Page() {
  <div class="page">
    <Masthead/>
    <main>
      <Street job={session.current} step={session.step}/>
      <SearchScreen job={session.current} step={session.step}/>
    </main>
  </div>
}

view Masthead() {
  <header class="masthead dark">
    <div>
      <h1>"Which Cable Box Next"</h1>
      <button
        class="ghost icon"
        aria-label="Undo"
        title="Undo"
        disabled={not session.can_undo}
        on.click={session.undo_change()}
      >
        <Icon name={icons.undo_2}/>
      </button>
      <button
        class="ghost icon"
        aria-label="Redo"
        title="Redo"
        disabled={not session.can_redo}
        on.click={session.redo_change()}
      >
        <Icon name={icons.redo_2}/>
      </button>
    </div>
  </header>
}
