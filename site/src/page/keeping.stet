// The roost that the browser keeps between visits. It's only read as the page opens, so a change in
// another tab leaves this one's barn alone.
import widgets/toasts
import ../life/blueprint { Blueprint }

const storage_key = "roost"

pub type Kept = nothing | unreadable | roost(Blueprint)

pub var at_opening = read_kept()
var has_failed = false

fn read_kept() -> Kept {
  text = Storage.get(:local, storage_key) else return :nothing
  :roost(Blueprint.read(text) else return :unreadable)
}

task tell_if_unreadable {
  if @at_opening is :unreadable {
    toasts.show("The saved roost couldn't be read.", kind: :warning, duration: 0s)
  }
}

// Each stroke of a drag is kept, so the viewer is only told of the first failure in a row.
pub fn keep(timber: Blueprint) {
  is_kept = Storage.set(:local, storage_key, timber.to_text())
  if not is_kept and not @has_failed { toasts.show("This browser won't keep what you build.") }
  @has_failed = not is_kept
}
