// One claim, with both shearers' runs drawn against their usual pace.
import widgets/relative_time { RelativeTime }
import ../../share/stages { Move }
import ../../src/board { Answer, ClaimCard, Side }
import ./marks { Marks, Scale }
import ./words

// `with_day` is for a list that mixes days.
pub view Card(card: ClaimCard, with_day: Bool = false, on.move: Move) {
  live is_open = card.stage.is_open()

  // The notes in a day's drawing link to this id.
  <article id={if not with_day { "claim-{card.id.run}-{card.id.number}" }} class.open={@is_open}>
    <hgroup>
      <h3>{words.claim_title(card)}</h3>
      <p>
        "Run {card.id.run}"
        if with_day {
          " · "
          <a href="/days/{card.id.day_id}">"{card.farm}, {words.day_name(card.date)}"</a>
        }
      </p>
    </hgroup>
    if @is_open {
      <Comparison claimant={card.claimant} workmate={card.workmate} sheep={card.sheep}/>
    }
    <ol class="trail">
      <Entry
        text="{speaker(card.claimant, card.is_by_former_account)} asked"
        at={card.made_at}
        remark={card.reason}
      />
      for i, answer in card.answers key i {
        <Entry text={answer_text(card, answer)} at={answer.at} remark={answer.remark}/>
      }
    </ol>
    if card.has_lapsed {
      <p class="lapsed">
        "This can't be approved, since whoever agreed no longer signs in as {card.workmate.shearer.name}. "
        "Once it's turned down or withdrawn, {card.claimant.shearer.name} can claim again."
      </p>
    }
    <footer>
      if @is_open {
        <p class="next">{words.next_to_answer(card)}</p>
      } else if card.stage is :approved {
        <p class="outcome">"{card.sheep} moved to {card.claimant.shearer.name}."</p>
      } else {
        <p class="outcome">"Nothing moved."</p>
      }
      for move in card.moves key move {
        <button
          class.primary={move is :agree | :approve}
          aria-label="{words.verb(move)}: {words.claim_title(card)}"
          on.click={on.move(move)}
        >
          {words.verb(move)}
        </button>
      }
    </footer>
  </article>
}

view Entry(text: Str, at: Moment, remark: Str) {
  <li>
    <b>{text}</b>
    " "
    <RelativeTime at={at} is_past={true} class="muted"/>
    if not remark.is_blank() { <q>{remark}</q> }
  </li>
}

fn answer_text(card: ClaimCard, answer: Answer) -> Text {
  is_former = answer.is_by_former_account
  match answer.move {
    :agree => "{speaker(card.workmate, is_former)} agreed"
    :refuse => "{speaker(card.workmate, is_former)} refused"
    :withdraw => "{speaker(card.claimant, is_former)} withdrew it"
    :approve => "The contractor approved"
    :turn_down => "The contractor turned it down"
    :strike_out => "The contractor struck it out, unanswered"
  }
}

fn speaker(side: Side, is_former_account: Bool) -> Text {
  name = side.shearer.name
  if is_former_account { "Someone who no longer signs in as {name}" } else { name }
}

// What moving `sheep` would do to the two counts.
pub view Comparison(claimant: Side, workmate: Side, sheep: Int) {
  live paces = [claimant, workmate].filter_map(side => side.shearer.usual)
  live scale = Scale.fitting(@paces + [claimant.count + sheep, workmate.count])

  <div class="comparison">
    <SideOfClaim side={claimant} change={sheep} scale={@scale}/>
    <SideOfClaim side={workmate} change={-sheep} scale={@scale}/>
  </div>
}

view SideOfClaim(side: Side, change: Int, scale: Scale) {
  <div>
    <p>
      <b>"{side.shearer.name} {side.count} → {side.count + change}"</b>
      <small>{words.pace(side.shearer.usual)}</small>
    </p>
    <Marks
      count={side.count}
      losing={max(0, -change)}
      gaining={max(0, change)}
      usual={side.shearer.usual}
      scale={scale}
    />
  </div>
}
