// One claim or recount, with the counts that it would change drawn against their usual pace.
import widgets/relative_time { RelativeTime }
import ../../share/cards { Answer, ClaimCard, RecountAnswer, RecountCard }
import ../../share/names { Name }
import ../../share/stages { Move, RecountMove }
import ./shifts { ShiftDrawing, ShiftList }
import ./words

// `with_day` is for a list that mixes days.
pub view Claim(card: ClaimCard, with_day: Bool = false, on.move: Move) {
  live is_open = card.stage.is_open()

  // The notes in a day's drawing link to this id.
  <article id={if not with_day { card.id.anchor() }} class.open={@is_open}>
    <hgroup>
      <h3>{words.claim_title(card)}</h3>
      <p>
        "Run {card.id.run}"
        if with_day {
          " · "
          <a href="/days/{card.id.day_id}">"{card.farm}, {words.day_name(card.date)}"</a>
        }
      </p>
    </hgroup>
    if @is_open {
      <ShiftDrawing shifts={shifts.of_claim(card.claimant, card.workmate, card.sheep)}/>
    }
    <ol class="trail">
      <Entry
        text="{speaker(card.claimant.shearer.name, card.is_by_former_account)} asked"
        at={card.made_at}
        remark={card.reason}
      />
      for i, answer in card.answers key i {
        <Entry text={answer_text(card, answer)} at={answer.at} remark={answer.remark}/>
      }
    </ol>
    if card.has_lapsed {
      <p class="lapsed">
        "This can't be approved, since whoever agreed no longer signs in as {card.workmate.shearer.name}."
        if card.may_claim_again {
          " Once it's turned down or withdrawn, {card.claimant.shearer.name} can claim again."
        }
      </p>
    }
    <footer>
      if @is_open {
        <p class="next">{words.next_to_answer(card)}</p>
      } else if card.stage is :approved {
        <p class="outcome">"{card.sheep} moved to {card.claimant.shearer.name}."</p>
      } else {
        <p class="outcome">"Nothing moved."</p>
      }
      for move in card.moves key move {
        <button
          class.primary={move is :agree | :approve}
          aria-label="{words.verb(move)}: {words.claim_title(card)}"
          on.click={on.move(move)}
        >
          {words.verb(move)}
        </button>
      }
    </footer>
  </article>
}

pub view Recount(card: RecountCard, with_day: Bool = false, on.move: RecountMove) {
  live is_open = card.stage is :open

  <article id={if not with_day { card.id.anchor() }} class="recount" class.open={@is_open}>
    <hgroup>
      <h3>{words.recount_title(card)}</h3>
      <p>
        if card.farmer_before == card.farmer_after {
          "Farmer's count stays {card.farmer_after.with_commas()}"
        } else {
          "Farmer's count {card.farmer_before.with_commas()} → {card.farmer_after.with_commas()}"
        }
        if with_day {
          " · "
          <a href="/days/{card.id.day_id}">"{card.farm}, {words.day_name(card.date)}"</a>
        }
      </p>
    </hgroup>
    if @is_open {
      <ShiftDrawing shifts={card.shifts}/>
    } else {
      <p class="shifts"><ShiftList shifts={card.shifts}/></p>
    }
    <ol class="trail">
      <Entry text="The contractor proposed it" at={card.made_at} remark={card.reason}/>
      for i, answer in card.answers key i {
        <Entry text={recount_answer_text(answer)} at={answer.at} remark={answer.remark}/>
      }
    </ol>
    <footer>
      if @is_open {
        <p class="next">{words.next_on_recount(card)}</p>
      } else if card.stage is :approved {
        <p class="outcome">"The run was put right."</p>
      } else {
        <p class="outcome">"Nothing changed."</p>
      }
      for move in card.moves key words.recount_verb(move) {
        <button
          class.primary={move is :agree(_) | :approve}
          aria-label="{words.recount_verb(move)}: {words.recount_title(card)}"
          on.click={on.move(move)}
        >
          {words.recount_verb(move)}
        </button>
      }
    </footer>
  </article>
}

fn recount_answer_text(answer: RecountAnswer) -> Text {
  who = answer.name.map(name => speaker(name, answer.is_by_former_account)) else "The contractor"
  match answer.move {
    :agree(_) => "{who} agreed"
    :refuse(_) => "{who} refused"
    :approve => "{who} approved"
    :withdraw => "{who} withdrew it"
  }
}

view Entry(text: Str, at: Moment, remark: Str) {
  <li>
    <b>{text}</b>
    " "
    <RelativeTime at={at} is_past={true} class="muted"/>
    if not remark.is_blank() { <q>{remark}</q> }
  </li>
}

fn answer_text(card: ClaimCard, answer: Answer) -> Text {
  is_former = answer.is_by_former_account
  match answer.move {
    :agree => "{speaker(card.workmate.shearer.name, is_former)} agreed"
    :refuse => "{speaker(card.workmate.shearer.name, is_former)} refused"
    :withdraw => "{speaker(card.claimant.shearer.name, is_former)} withdrew it"
    :approve => "The contractor approved"
    :turn_down => "The contractor turned it down"
    :strike_out => "The contractor struck it out, unanswered"
  }
}

fn speaker(name: Name, is_former_account: Bool) -> Text {
  if is_former_account { "Someone who no longer signs in as {name}" } else { "{name}" }
}
