// A list of claims and recounts, and the question that's asked before someone answers one.
import locale
import widgets/dialog
import ../../share/cards { Card, ClaimCard, RecountCard }
import ../../share/stages { Move, RecountMove }
import ../../src/claims
import ../../src/recounts
import ./claim_card { Claim, Recount }
import ./layout { FormButtons }
import ./words

pub type Answering = dispute(ClaimCard, Move) | recount(RecountCard, RecountMove)

// The screen draws the AnswerForm, so that it stays, with the server's reason, if the claim leaves
// this list meanwhile.
pub view ClaimList(title: Str, cards: List<Card>, with_day: Bool = false, on.answer: Answering) {
  if not cards.is_empty() {
    <section class="claims" aria-label={title}>
      <h2>{title}</h2>
      <div>
        for listed in cards key (listed.day_id(), listed.anchor()) {
          match listed {
            :dispute(card) => <Claim
              card={card}
              with_day={with_day}
              on.move={on.answer(:dispute(card, value))}
            />
            :recount(card) => <Recount
              card={card}
              with_day={with_day}
              on.move={on.answer(:recount(card, value))}
            />
          }
        }
      </div>
    </section>
  }
}

pub view AnswerForm(answering: Answering, on.close) {
  match answering {
    :dispute(card, move) => <dialog.Dialog aria-label="Answer a claim" on.close={on.close()}>
      <hgroup><h2>{words.claim_title(card)}</h2><p>{consequence(card, move)}</p></hgroup>
      <form
        key={card.id}
        on.submit={
          await Server.claims.answer(card.id, move, form)
          await on.close()
        }
      >
        <label>"Anything to add? (optional)" <textarea name="remark" rows="2"></textarea></label>
        <FormButtons label={words.verb(move)} on.cancel={on.close()}/>
      </form>
    </dialog.Dialog>
    :recount(card, move) => <dialog.Dialog aria-label="Answer a recount" on.close={on.close()}>
      <hgroup><h2>{words.recount_title(card)}</h2><p>{recount_consequence(card, move)}</p></hgroup>
      <form
        key={card.id}
        on.submit={
          await Server.recounts.answer(card.id, move, form)
          await on.close()
        }
      >
        <label>"Anything to add? (optional)" <textarea name="remark" rows="2"></textarea></label>
        <FormButtons label={words.recount_verb(move)} on.cancel={on.close()}/>
      </form>
    </dialog.Dialog>
  }
}

fn consequence(card: ClaimCard, move: Move) -> Text {
  (claimant, workmate) = (card.claimant.shearer.name, card.workmate.shearer.name)
  match move {
    :agree => "If the contractor then approves, {card.sheep} will go from your count to {claimant}'s. You can't take this back."
    :approve => "This moves {card.sheep} from {workmate}'s count to {claimant}'s, and their pay with it. It's final."
    :refuse => "This ends the claim, and your count stays as it is."
    :turn_down | :strike_out | :withdraw => "This ends the claim, and both counts stay as they are."
  }
}

// This gives gains and losses, and not counts, since those stay true if a claim is approved.
fn recount_consequence(card: RecountCard, move: RecountMove) -> Text {
  match move {
    :agree(stand) => {
      loss = -card.shifts.filter(it => it.side.shearer.stand == stand).sum(it => it.change)
      "If the recount is then approved, {loss} will come off your count. You can't take this back."
    }
    :approve => {
      changes = card.shifts.map(it => {
        verb = if it.change < 0 { "loses" } else { "gains" }
        "{it.side.shearer.name} {verb} {it.change.abs()}"
      })

      "{locale.list(changes)}, and their pay follows. The farmer's count will be {card.farmer_after.with_commas()}. It's final."
    }
    :refuse(_) | :withdraw => "This ends the whole recount, and every count stays as it is."
  }
}
