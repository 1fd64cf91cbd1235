// The dialog that the inspector's reply comes in, whichever reply it is.
import widgets/dialog

pub view ReplyDialog(is_accepted: Bool, children: view(), on.close) {
  <dialog.Dialog
    id="reply"
    class="reply"
    aria-label={if is_accepted { "Solved" } else { "Rejected" }}
    on.close={on.close()}
  >
    if is_accepted {
      <h2 class="stamp solved">"Declassified"</h2>
    } else {
      <h2 class="stamp rejected">"Rejected"</h2>
    }
    children()
  </dialog.Dialog>
}

// The focus starts on a button at the dialog's end, and the browser scrolls down to that.
pub fn scroll_to_top() { Window.scroll("reply", 0, 0) }
