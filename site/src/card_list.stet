// A list of claims and recounts.
import ../../share/cards { Card }
import ./answer_form { Answering }
import ./card_view { CardView }

// The screen draws the AnswerForm, so that it stays, with the server's reason, if the card leaves
// this list meanwhile.
pub view CardList(title: Str, cards: List<Card>, with_day: Bool = false, on.answer: Answering) {
  if not cards.is_empty() {
    <section class="claims" aria-label={title}>
      <h2>{title}</h2>
      <div>
        for card in cards key (card.day_id(), card.anchor()) {
          <CardView card={card} with_day={with_day} on.answer={on.answer(value)}/>
        }
      </div>
    </section>
  }
}
