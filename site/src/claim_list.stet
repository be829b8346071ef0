// A list of claims, and the question that's asked before someone answers one.
import widgets/dialog
import ../../share/stages { Move }
import ../../src/board { ClaimCard }
import ../../src/claims
import ./claim_card { Card }
import ./layout { FormButtons }
import ./words

pub data Answering { card: ClaimCard, move: Move }

// The screen draws the AnswerForm, so that it stays, with the server's reason, if the claim leaves
// this list meanwhile.
pub view ClaimList(
  title: Str,
  cards: List<ClaimCard>,
  with_day: Bool = false,
  on.answer: Answering,
) {
  if not cards.is_empty() {
    <section class="claims" aria-label={title}>
      <h2>{title}</h2>
      <div>
        for card in cards {
          <Card
            card={card}
            with_day={with_day}
            on.move={on.answer(Answering { card, move: value })}
          />
        }
      </div>
    </section>
  }
}

pub view AnswerForm(answering: Answering, on.close) {
  live card = answering.card
  live verb = words.verb(answering.move)

  <dialog.Dialog aria-label="Answer a claim" on.close={on.close()}>
    <hgroup>
      <h2>{words.claim_title(@card)}</h2>
      <p>{consequence(@card, answering.move)}</p>
    </hgroup>
    <form
      key={@card.id}
      on.submit={
        await Server.claims.answer(@card.id, answering.move, form)
        await on.close()
      }
    >
      <label>"Anything to add? (optional)" <textarea name="remark" rows="2"></textarea></label>
      <FormButtons label={@verb} on.cancel={on.close()}/>
    </form>
  </dialog.Dialog>
}

fn consequence(card: ClaimCard, move: Move) -> Text {
  (claimant, workmate) = (card.claimant.shearer.name, card.workmate.shearer.name)
  match move {
    :agree => "If the contractor then approves, {card.sheep} will go from your count to {claimant}'s. You can't take this back."
    :approve => "This moves {card.sheep} from {workmate}'s count to {claimant}'s, and their pay with it. It's final."
    :refuse => "This ends the claim, and your count stays as it is."
    :turn_down | :strike_out | :withdraw => "This ends the claim, and both counts stay as they are."
  }
}
