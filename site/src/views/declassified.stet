// The reply to the right theory: the stars that were won, and the whole policy.
import icons { Icon }
import ../rules/policy { Question }
import ../state/desk
import ./onward { Onward }
import ./reply { ReplyDialog }
import ./stars { Stars }
import ./wording { asking, face_of, help_named }

pub view Declassified(on.close, on.leave) {
  <ReplyDialog is_accepted={true} on.close={on.close()}>
    <p class="score"><Stars count={desk.dossier.stars()}/></p>
    <p class="tally">
      "{desk.case.name}, solved with {desk.dossier.rejected.size.with_noun("rejected theory", "rejected theories")}."
    </p>
    if help_named(desk.dossier.help_taken) is some(kinds) {
      <p class="help-taken">"Help taken: {kinds}."</p>
    }
    <dl>
      for question in Question.all {
        face = face_of(desk.case.real.card(question))
        <div class.uncovered={desk.case.hidden.has(question)}>
          <dt>{asking(question).label}</dt>
          <dd><Icon name={face.icon}/>{face.title}</dd>
        </div>
      }
    </dl>
    <footer>
      <button on.click={on.close()}>"Stay here"</button>
      <Onward on.leave={on.leave()}/>
    </footer>
  </ReplyDialog>
}
