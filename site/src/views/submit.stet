// The button that sends the theory to the inspector, and opens the reply.
import icons { Icon }
import ../rules/verdict { Reply }
import ../state/desk
import ./declassified { Declassified }
import ./rejected { Rejected }
import ./reply { scroll_to_top }
import ./stars { Stars }

pub view Submit() {
  var reply: Reply? = none

  fn submit() {
    theory = desk.theory else return
    open(desk.submit(theory))
  }

  fn open(shown: Reply) {
    @reply = shown
    scroll_to_top()
  }

  // A dialog gives the focus back to the button that opened it, but that may since have been
  // replaced or disabled.
  fn dismiss() {
    @reply = none
    if desk.dossier.is_solved {
      Window.focus("read-policy")
    } else if desk.theory is not none {
      Window.focus("submit")
    } else {
      Window.focus_match("#habits [aria-selected=true]", 0)
    }
  }

  <span class="stakes">
    if desk.dossier.is_solved { "Solved" } else { "Worth" }
    <Stars count={desk.dossier.stars()}/>
  </span>
  if desk.dossier.is_solved {
    <button id="read-policy" class="small" on.click={open(:accepted)}>"Read the policy"</button>
  } else {
    <button id="submit" class="primary small" disabled={desk.theory is none} on.click={submit()}>
      <Icon name={icons.stamp}/>"Submit theory"
    </button>
  }
  match @reply {
    none => {}
    some(:accepted) => <Declassified on.close={dismiss()} on.leave={@reply = none}/>
    some(:rejected(rejection)) => <Rejected
      rejection={rejection}
      on.close={dismiss()}
      on.watch={@reply = none}
    />
  }
}
