// The dialog that says where a ring or a shim has been.
import icons { Icon }
import widgets/dialog
import ../../share/rings { Tag }
import ../../src/history
import ./history_list { RingHistoryList }

// With no `owner`, the piece is in the user's own drawer.
pub view RingHistoryDialog(tag: Tag, owner: Text?, is_staff: Bool, on.close) {
  live found = Server.history.of_ring(owner, tag.number)

  <dialog.Dialog class="ring-history" aria-label="History of {tag.label()}" on.close={on.close()}>
    <header class="row">
      <hgroup>
        <h2>"History of {tag.label()}"</h2>
        if @found is some(some(shown)) { <p>{shown.ring.name}</p> }
      </hgroup>
      <button class="ghost icon" aria-label="Close" on.click={on.close()}>
        <Icon name={icons.x}/>
      </button>
    </header>
    match (@found, @found.failure) {
      (_, some(failure)) => <p class="alert danger">{failure.message}</p>
      (none, _) => <p class="muted">"Loading…"</p>
      (some(none), _) => <p class="alert" role="status">"{tag.label()} has been removed."</p>
      (some(some(shown)), _) => {
        <p><strong>"Fittings: {shown.fittings}"</strong></p>
        if tag.is_loaner and not is_staff {
          <p class="muted">"This covers only your own telescopes."</p>
        }
        if shown.lines.is_empty() {
          <p class="empty">"Nothing to show yet."</p>
        } else {
          <RingHistoryList lines={shown.lines}/>
        }
      }
    }
  </dialog.Dialog>
}
