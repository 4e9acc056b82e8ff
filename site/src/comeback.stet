// Tells when someone comes back to this page, which may have missed some saves meanwhile.
import browser

// `on.wake` runs whenever the tab is shown again. One that was asleep hasn't heard of other tabs'
// saves.
//
// `on.restore` runs when Back or Forward brings the page back as it was left, which also wakes it.
// The saves that it has missed may then be this tab's own, from another of its pages. So whatever
// keeps a save for each tab has to open that again, as a reload would.
pub helper watch(on.wake, on.restore) {
  // This is true from when the tab leaves the page until `on.restore` has run.
  pub var is_away = false

  task listen {
    document.on_visibilitychange(_ => if Window.is_visible() { on.wake() })
    window.on_pagehide(_ => @is_away = true)
    window.on_pageshow(event => if event.persisted {
      on.restore()
      @is_away = false
    })
  }
}
