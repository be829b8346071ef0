// A day's tally. The latest one is the first screen.
import icons { Icon }
import ../../share/cards { Card }
import ../../src/account
import ../../src/tally { Tally }
import ./answer_form { AnswerForm, Answering }
import ./card_list { CardList }
import ./claim_form { ClaimForm, Target }
import ./day_tools { DayTools }
import ./figures
import ./graphic { Graphic }
import ./layout { Shell }
import ./rubbed_out_list { RubbedOutList }
import ./welcome { NoDaysYet, SampleNotice }
import ./words

view LatestTally() at "/" in Shell {
  live me = await Server.account.me()
  live latest = await Server.tally.of_day(none)

  if @latest is some(tally) {
    <DayPage tally={tally} key={tally.id}/>
  } else {
    <NoDaysYet is_contractor={@me.is_contractor}/>
  }
}

view DayTally(id: Text) at "/days/{id}" in Shell {
  live found = await Server.tally.of_day(id)

  if @found is some(tally) { <DayPage tally={tally}/> }
}

view DayPage(tally: Tally) {
  live in_dispute = figures.in_dispute(tally)
  live open_cards = figures.cards(tally, is_open: true)
  var claiming: Target? = none
  var answering: Answering? = none

  <title>"{tally.farm}, {words.day_name(tally.date)}"</title>
  <div class="story">
    <div>
      <Dateline tally={tally}/>
      <h1>
        {figures.headline(tally)}
        if @in_dispute > 0 { ", " <span class="raddle">"{@in_dispute} in dispute"</span> }
      </h1>
      <p class="summary">{figures.summary(tally)}</p>
      if figures.earnings(tally) is some(sentence) { <p class="earned">{sentence}</p> }
      <YourTurn cards={@open_cards.filter(card => card.is_my_turn())}/>
    </div>
    if tally.may_change { <DayTools tally={tally}/> }
    if claim_form.first_target(tally) is some(target) {
      <button class="primary" on.click={@claiming = target}>"Claim sheep"</button>
    }
  </div>
  if tally.is_sample { <SampleNotice is_contractor={tally.may_clear_sample}/> }
  <Graphic tally={tally} on.claim={@claiming = value}/>
  <CardList
    title={if figures.has_open_recount(tally) { "Open claims and recounts" } else { "Open claims" }}
    cards={@open_cards}
    on.answer={@answering = value}
  />
  <CardList
    title="Settled"
    cards={figures.cards(tally, is_open: false)}
    on.answer={@answering = value}
  />
  if not tally.rubbed_out.is_empty() { <RubbedOutList tally={tally}/> }

  if @claiming is some(target) {
    <ClaimForm tally={tally} target={target} on.close={@claiming = none}/>
  }
  if @answering is some(answering) {
    <AnswerForm answering={answering} on.close={@answering = none}/>
  }
}

// On a phone, the claims are several screens below the drawing's top.
view YourTurn(cards: List<Card>) {
  first = cards.first() else return

  <p class="your-turn">
    <a href="#{first.anchor()}">"{words.how_many_are(cards)} yours to answer"</a>
  </p>
}

view Dateline(tally: Tally) {
  <div class="dateline">
    <span>{words.day_name(tally.date)}</span>
    if tally.is_signed_off { <span class="badge">"Signed off"</span> }
    if tally.earlier_id is some(id) {
      <a href="/days/{id}"><Icon name={icons.chevron_left}/>"Day before"</a>
    }
    if tally.later_id is some(id) {
      <a href="/days/{id}">"Day after"<Icon name={icons.chevron_right}/></a>
    }
  </div>
}
