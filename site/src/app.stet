// An interview that asks for benchmark timings a pair at a time, until it can call a slowdown real,
// negligible or unresolved.
import icons { Icon }
import router
import site
import widgets/dialog
import widgets/toasts
import ./rules/notebook { Notebook }
import ./state
import ./views/home { Home }
import ./views/revise_screen { ReviseScreen }
import ./views/trial_screen { TrialScreen }
import ./views/unread_warning { UnreadWarning }
import ./views/unsaved_warning { UnsavedWarning }

// The screens differ only in their query, so the page works from any folder of any static host.
const config = site.Config { base: "./" }

// A trial is deleted, or unread text discarded, only after a yes. The other two claims stop new
// code from going around that.
claim before state.delete(_) { dialog.confirm returned true }
claim before state.discard(_) { dialog.confirm returned true }
claim never uses Notebook.delete except [state.delete]

claim never uses Storage.set except [
  state.start,
  state.revise,
  state.apply,
  state.delete,
  state.set_field,
  state.discard,
  state.save_again,
]

view Page() {
  <div class="frame">
    <nav>
      <a class="wordmark" href="?"><Icon name={icons.timer}/>"Is the slowdown real?"</a>
      if state.entries.size > 0 { <a href="?#trials">"Your trials ({state.entries.size})"</a> }
    </nav>
    if not state.is_all_saved { <UnsavedWarning/> }
    <main>
      for at, unread in state.unread key at { <UnreadWarning unread={unread}/> }
      <Screen/>
    </main>
    <footer>
      if state.is_all_saved { "Your timings stay in this browser." }
    </footer>
    <toasts.ToastList/>
    <dialog.ConfirmDialog/>
  </div>
}

view Screen() {
  live asked_for = router.query("trial") else router.query("revise")

  if @asked_for is none {
    <Home/>
  } else if @asked_for?.to_int() is some(id) and state.entries.get(id) is some(entry) {
    if router.query("trial") is not none {
      <TrialScreen key={id} id={id} entry={entry} sequel={state.sequel(id)}/>
    } else {
      <ReviseScreen key={id} id={id} entry={entry}/>
    }
  } else {
    <h1>"That trial isn't here"</h1>
    <p>"It was deleted, or it's saved in another browser. " <a href="?">"Start a trial"</a></p>
  }
}
