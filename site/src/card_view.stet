// One claim or recount, with the counts that it would change drawn against their usual pace.
import time
import widgets/relative_time { RelativeTime }
import ../../share/cards { Answer, Card, ClaimCard, RecountAnswer, RecountCard, Shift }
import ../../share/names { Name }
import ./answer_form { Answering }
import ./shifts { ShiftDrawing, ShiftList }
import ./words

// What's written on a card of either kind.
data Face {
  title: Text,
  subtitle: Text,
  farm: Name,
  date: time.Date,
  shifts: List<Shift>,
  trail: List<Entry>,
  lapse: Text? = none,  // why it can't be approved
  standing: Text,       // who is next, or how it ended
  buttons: List<Button>,
}

data Entry { text: Text, at: Moment, remark: Text }
data Button { key verb: Text, is_yes: Bool, answering: Answering }

// `with_day` is for a list that mixes days.
pub view CardView(card: Card, with_day: Bool, on.answer: Answering) {
  live face = match card {
    :dispute(dispute) => claim_face(dispute)
    :recount(recount) => recount_face(recount)
  }

  <article
    id={if not with_day { card.anchor() }}
    class.recount={card is :recount(_)}
    class.open={card.is_open()}
  >
    <hgroup>
      <h3>{@face.title}</h3>
      <p>
        {@face.subtitle}
        if with_day {
          " · "
          <a href="/days/{card.day_id()}">"{@face.farm}, {words.day_name(@face.date)}"</a>
        }
      </p>
    </hgroup>
    if card.is_open() {
      <ShiftDrawing shifts={@face.shifts}/>
    } else if card is :recount(_) {
      <p class="shifts"><ShiftList shifts={@face.shifts}/></p>
    }
    <ol class="trail">
      for i, entry in @face.trail key i {
        <li>
          <b>{entry.text}</b>
          " "
          <RelativeTime at={entry.at} is_past={true} class="muted"/>
          if not entry.remark.is_blank() { <q>{entry.remark}</q> }
        </li>
      }
    </ol>
    if @face.lapse is some(lapse) { <p class="lapsed">{lapse}</p> }
    <footer>
      <p class={if card.is_open() { "next" } else { "outcome" }}>
        {@face.standing}
      </p>
      for button in @face.buttons {
        <button
          class.primary={button.is_yes}
          aria-label="{button.verb}: {@face.title}"
          on.click={on.answer(button.answering)}
        >
          {button.verb}
        </button>
      }
    </footer>
  </article>
}

fn speaker(name: Name, is_former_account: Bool) -> Text {
  if is_former_account { "Someone who no longer signs in as {name}" } else { "{name}" }
}

// ## A claim's

fn claim_face(card: ClaimCard) -> Face {
  claimant = card.claimant.shearer.name
  asker = speaker(claimant, card.is_by_former_account)
  Face {
    title: words.claim_title(card),
    subtitle: "Run {card.id.run}",
    farm: card.farm,
    date: card.date,
    shifts: shifts.of_claim(card.claimant, card.workmate, card.sheep),
    trail: [Entry { text: "{asker} asked", at: card.made_at, remark: card.reason }]
      + card.answers.map(it => Entry {
        text: claim_answer(card, it),
        at: it.at,
        remark: it.remark,
      }),
    lapse: lapse_of(card),
    standing: match card.stage {
      :with_workmate | :with_contractor => words.next_on_claim(card)
      :approved => "{card.sheep} moved to {claimant}."
      else => "Nothing moved."
    },
    buttons: card.moves.map(move => Button {
      verb: words.claim_verb(move),
      is_yes: move is :agree | :approve,
      answering: :dispute(card, move),
    }),
  }
}

fn claim_answer(card: ClaimCard, answer: Answer) -> Text {
  is_former = answer.is_by_former_account
  match answer.move {
    :agree => "{speaker(card.workmate.shearer.name, is_former)} agreed"
    :refuse => "{speaker(card.workmate.shearer.name, is_former)} refused"
    :withdraw => "{speaker(card.claimant.shearer.name, is_former)} withdrew it"
    :approve => "The contractor approved"
    :turn_down => "The contractor turned it down"
    :strike_out => "The contractor struck it out, unanswered"
  }
}

fn lapse_of(card: ClaimCard) -> Text? {
  if not card.has_lapsed { return none }
  (claimant, workmate) = (card.claimant.shearer.name, card.workmate.shearer.name)
  why = "This can't be approved, since whoever agreed no longer signs in as {workmate}."
  if not card.may_claim_again { return why }
  "{why} Once it's turned down or withdrawn, {claimant} can claim again."
}

// ## A recount's

fn recount_face(card: RecountCard) -> Face {
  (before, after) = (card.farmer_before.with_commas(), card.farmer_after.with_commas())
  Face {
    title: words.recount_title(card),
    subtitle: if before == after {
      "Farmer's count stays {after}"
    } else {
      "Farmer's count {before} → {after}"
    },
    farm: card.farm,
    date: card.date,
    shifts: card.shifts,
    trail: [Entry { text: "The contractor proposed it", at: card.made_at, remark: card.reason }]
      + card.answers.map(it => Entry { text: recount_answer(it), at: it.at, remark: it.remark }),
    standing: match card.stage {
      :open => words.next_on_recount(card)
      :approved => "The run was put right."
      :refused | :withdrawn => "Nothing changed."
    },
    buttons: card.moves.map(move => Button {
      verb: words.recount_verb(move),
      is_yes: move is :agree(_) | :approve,
      answering: :recount(card, move),
    }),
  }
}

fn recount_answer(answer: RecountAnswer) -> Text {
  who = answer.name.map(name => speaker(name, answer.is_by_former_account)) else "The contractor"
  match answer.move {
    :agree(_) => "{who} agreed"
    :refuse(_) => "{who} refused"
    :approve => "{who} approved"
    :withdraw => "{who} withdrew it"
  }
}
