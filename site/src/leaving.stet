// Fields that have no Save button.
import browser
import router
import ./store

// Such a field is saved as the cursor leaves it, which Back, a reload or closing the tab would
// skip. So between `begin` and `end`, each of those takes the cursor out first. Saving at every key
// would keep the 999 of a refused 9999.
pub helper save_on_leaving() {
  var path = ""
  var is_typing = false
  var was_typing_at_unload = false

  live move = router.hold_before_leaving(@is_typing, "Leave without saving what you typed?")

  pub fn begin() {
    @path = window.location.pathname
    @is_typing = true
  }

  pub fn end() { @is_typing = false }

  fn leave_field() {
    if @is_typing and document.active_element?.as<HTMLElement>() is some(field) { field.blur() }
  }

  task save_before_moving {
    run while @move.is_held

    leave_field()
    await next_draw()

    // Back is held by going forward again, and going on before that has ended would undo it.
    // The router keeps that event to itself.
    while window.location.pathname != @path { await sleep(10ms) }
    @move.go_on()
  }

  task save_before_unloading {
    window.on_beforeunload(_ => {
      @was_typing_at_unload = @is_typing
      leave_field()
    })

    // The field's handler has run by now, and nobody will see the notice of a failed save.
    window.on_beforeunload(event => {
      if @was_typing_at_unload and store.has_save_failed { event.prevent_default() }
    })

    // A phone may only say that the tab is out of sight.
    document.on_visibilitychange(_ => leave_field())
    window.on_pagehide(_ => leave_field())
  }
}
