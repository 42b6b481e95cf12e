// Keeps the frame's skein in the browser, as the student last left it.
import storage
import ./browser_storage { area }
import ./craft/skein { Skein }
import ./save_stamp

// `on.recover` hears of a skein that a crash had taken, once the browser has put it back.
pub helper skein_store(on.recover: Skein) {
  // ## Saving

  live slot =
    storage.slot("skein", Skein(), area: area, shows_notice: false, on.outside_change: recover())

  // Whether the browser refused the student's latest change in this tab.
  pub var is_unsaved = false

  pub fn save(work: Skein) {
    save_stamp.renew()
    @slot.set(work)
    @is_unsaved = @slot.has_failed
  }

  // ## Reading

  // Earlier versions of the page saved it here. That counts until one is saved in the new place.
  live older_slot = storage.slot("skein", Skein())

  // It's a white skein if none is saved, or it can't be read.
  pub fn read() -> Skein {
    if @slot.found is none and not @slot.is_unreadable { @older_slot.value } else { @slot.value }
  }

  // ## Recovering from a crash

  var opened_with = read()

  // What a crash took is put back a moment after the page opens. That looks just like another
  // tab's save, except that it leaves no stamp.
  fn recover() {
    if save_stamp.is_renewed() or read() == @opened_with { return }
    @opened_with = read()
    on.recover(@opened_with)
  }
}
