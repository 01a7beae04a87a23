// Fields that have no Save button.
import browser
import router
import ./store

// The router asks for a question, but only puts it before a sign-out. This page has no accounts.
const sign_out_question = "Leave without saving what you typed?"

// Put fields that save in their `on.change` in this. That runs as the cursor leaves a field, which
// Back, a reload or closing the tab would skip. So while something is being typed, each of those
// takes the cursor out first. Saving at every key would keep the 999 of a refused 9999.
pub view SaveOnLeaving(children: view(), ...div) {
  var path = ""
  var is_typing = false
  var unloading: BeforeUnloadEvent? = none

  live move = router.hold_before_leaving(@is_typing, sign_out_question)

  fn begin_typing() {
    @path = window.location.pathname
    @is_typing = true
  }

  // `on.change` comes before the cursor has gone, so the field has saved by now. If the page is
  // going, nobody will see the notice of a failed save, and the browser has to ask first.
  fn finish_leaving() {
    if @unloading is some(event) and store.has_save_failed { event.prevent_default() }
    @unloading = none
    @is_typing = false
  }

  fn leave_field() {
    if @is_typing and document.active_element?.as<HTMLElement>() is some(field) { field.blur() }
  }

  task save_before_moving {
    run while @move.is_held

    leave_field()
    await next_draw()

    // Back is held by going forward again, and going on before that has ended would undo it.
    // The router keeps that event to itself.
    while window.location.pathname != @path { await sleep(10ms) }
    @move.go_on()
  }

  task save_before_unloading {
    window.on_beforeunload(event => {
      if @is_typing { @unloading = event }
      leave_field()
    })

    // A phone may only say that the tab is out of sight.
    document.on_visibilitychange(_ => leave_field())
    window.on_pagehide(_ => leave_field())
  }

  <div ... on.input={begin_typing()} on.change={@is_typing = false} on.focusout={finish_leaving()}>
    children()
  </div>
}
