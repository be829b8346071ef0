// Claims and recounts from every day, with those that are waiting for this person first.
import ../../src/inbox
import ./answer_form { AnswerForm, Answering }
import ./card_list { CardList }
import ./layout { Shell }
import ./words

view ClaimsScreen() at "/claims" in Shell {
  live claims = await Server.inbox.list()
  var answering: Answering? = none

  <title>"Claims"</title>
  <hgroup>
    <h1>
      if @claims.mine.is_empty() {
        "Nothing is waiting for you"
      } else {
        "{words.how_many_are(@claims.mine)} waiting for you"
      }
    </h1>
    <p>
      "Sheep move once the shearer who would lose them has agreed, and the contractor has approved."
    </p>
  </hgroup>
  <CardList title="Your turn" cards={@claims.mine} with_day={true} on.answer={@answering = value}/>
  <CardList
    title="Waiting for others"
    cards={@claims.others}
    with_day={true}
    on.answer={@answering = value}
  />
  <CardList
    title="Settled lately"
    cards={@claims.settled}
    with_day={true}
    on.answer={@answering = value}
  />
  if @answering is some(answering) {
    <AnswerForm answering={answering} on.close={@answering = none}/>
  }
}
