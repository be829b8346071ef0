// What the forms for a claim and a recount say if someone who would have to answer can't.
import ../../share/cards { Shearer }

// `what` is "claim" or "recount".
pub view SignInWarning(shearer: Shearer, is_locked_out: Bool, what: Str) {
  if not shearer.has_account {
    <p class="muted">"{shearer.name} has no account yet, and will need one to answer."</p>
  } else if is_locked_out {
    <p class="muted">
      "{shearer.name} can't sign in, and so can't answer for now. You can still send the {what}."
    </p>
  }
}
