// The question that's asked before someone answers a claim or a recount.
import locale
import widgets/dialog
import ../../share/cards { Card, ClaimCard, RecountCard }
import ../../share/stages { Move, RecountMove }
import ../../src/claims
import ../../src/recounts
import ./layout { FormButtons }
import ./words

pub type Answering = dispute(ClaimCard, Move) | recount(RecountCard, RecountMove)

data Question { card: Card, label: Text, title: Text, consequence: Text, verb: Text }

pub view AnswerForm(answering: Answering, on.close) {
  live question = question_for(answering)

  <dialog.Dialog aria-label={@question.label} on.close={on.close()}>
    <hgroup><h2>{@question.title}</h2><p>{@question.consequence}</p></hgroup>
    <form
      key={(@question.card.day_id(), @question.card.anchor())}
      on.submit={
        match answering {
          :dispute(card, move) => await Server.claims.answer(card.id, move, form)
          :recount(card, move) => await Server.recounts.answer(card.id, move, form)
        }

        await on.close()
      }
    >
      <label>"Anything to add? (optional)" <textarea name="remark" rows="2"></textarea></label>
      <FormButtons label={@question.verb} on.cancel={on.close()}/>
    </form>
  </dialog.Dialog>
}

fn question_for(answering: Answering) -> Question {
  match answering {
    :dispute(card, move) => Question {
      card: :dispute(card),
      label: "Answer a claim",
      title: words.claim_title(card),
      consequence: claim_consequence(card, move),
      verb: words.claim_verb(move),
    }
    :recount(card, move) => Question {
      card: :recount(card),
      label: "Answer a recount",
      title: words.recount_title(card),
      consequence: recount_consequence(card, move),
      verb: words.recount_verb(move),
    }
  }
}

fn claim_consequence(card: ClaimCard, move: Move) -> Text {
  (claimant, workmate) = (card.claimant.shearer.name, card.workmate.shearer.name)
  match move {
    :agree => "If the contractor then approves, {card.sheep} will go from your count to {claimant}'s. You can't take this back."
    :approve => "This moves {card.sheep} from {workmate}'s count to {claimant}'s, and their pay with it. It's final."
    :refuse => "This ends the claim, and your count stays as it is."
    :turn_down | :strike_out | :withdraw => "This ends the claim, and both counts stay as they are."
  }
}

// This gives gains and losses, and not counts, since those stay true if a claim is approved.
fn recount_consequence(card: RecountCard, move: RecountMove) -> Text {
  match move {
    :agree(stand) => {
      loss = -card.shifts.filter(it => it.side.shearer.stand == stand).sum(it => it.change)
      "If the recount is then approved, {loss} will come off your count. You can't take this back."
    }
    :approve => {
      changes = card.shifts.map(it => {
        verb = if it.change < 0 { "loses" } else { "gains" }
        "{it.side.shearer.name} {verb} {it.change.abs()}"
      })

      "{locale.list(changes)}, and their pay follows. The farmer's count will be {card.farmer_after.with_commas()}. It's final."
    }
    :refuse(_) | :withdraw => "This ends the whole recount, and every count stays as it is."
  }
}
