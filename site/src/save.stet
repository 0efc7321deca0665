// The album as the browser keeps it, and the notice that it's damaged.
import storage
import widgets/toasts
import ./rules/album { Album }
import ./rules/rescue { rescue }

pub const storage_key = "ticklish-monster"

live slot = storage.slot(storage_key, Album())

// A damaged save stays as it is until the next move, when the slot puts its text aside.
data Damage {
  // The text that can't be read, while it's still the save.
  text: Text? = none,
  // What could be read of that text, until a move hands it to the slot.
  rescued: Album? = none,
  notice: Text? = none,
  // A tab that missed the damage comes on it in a move, which mustn't take the notice away unseen.
  is_notice_seen: Bool = false,
}

var damage = damage_in(unreadable_text())

pub live album = @damage.rescued else @slot.value

task show_notice {
  restart on @damage.notice, @damage.text

  notice = @damage.notice else return
  @damage.is_notice_seen = true
  _ = await toasts.show_with_button(notice, "Dismiss", kind: :warning, duration: 0s)
}

fn unreadable_text() -> Text? {
  if @slot.is_unreadable { Storage.get(:local, storage_key) } else { none }
}

fn damage_in(unreadable: Text?) -> Damage {
  text = unreadable else return Damage {}
  rescued = rescue(text)
  notice = "{if rescued is none { "Your" } else { "Some of your" }} saved game couldn't be read."
  Damage { text, rescued, notice }
}

// Takes in whatever the browser has now, damaged or not.
pub fn read_again() {
  @slot.read_again()
  text = unreadable_text()
  if text != @damage.text { @damage = damage_in(text) }
}

// What's done if the browser has room for a move only without the notes.
pub type WhenFull = drop_notes | keep_notes

// Makes a move in the album that has just been read again, and saves it.
pub fn change<R: Owned>(move: pure fn(edit Album) -> R, when_full: WhenFull) -> R {
  if @damage.rescued.take() is some(kept) { @slot.set(kept) }
  outcome = @slot.change(move)
  if @slot.has_failed and when_full == :drop_notes { save_without_notes() }
  if not @slot.has_failed and not @slot.is_unreadable {
    @damage.text = none
    if @damage.is_notice_seen { @damage.notice = none }
  }

  outcome
}

// The notes may have taken the last of the browser's room. They stay if it's no help to drop them.
fn save_without_notes() {
  whole = copy @slot.value
  @slot.set(whole.without_notes())
  if @slot.has_failed { @slot.set(whole) }
}
