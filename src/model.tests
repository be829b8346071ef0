// Plays generated stories on the server and on a tally book that's kept by hand. The book is
// written from NOTES.md and README.md, and uses none of the server's code.
import calls { Seen }
import test_tabs { css }
import server/scenarios { TestClient, kill, start, wait }
import ../share/cards { ClaimId, RecountId }
import ../share/shed { Dollars, days_figure }
import ../share/stages { Move, RecountMove, RecountStage, Stage }
import ./days
import ./helpers/accounts { id_of, turn_out }
import ./helpers/fixture { Shed, monday }
import ./helpers/requests { answer, answer_recount, at_glenmore, earned, editing_shearer, tally_of }
import ./inbox
import ./main { play }
import ./pay
import ./people
import ./recounts { Count }
import ./sign_ins
import ./sign_off { Summary }

type Stand = Int where 0 <= it <= 2
type Person = Int where 0 <= it <= 2  // Mere, Tom or Ana. Jo comes after them.
type Sheep = Int where 1 <= it <= 30
type Shift = Int where -30 <= it <= 10

type Event =
  | ask(Person, Stand, Sheep)
  | move_on(u8)  // Someone takes one of the steps that they may.
  | propose([Shift; 3])
  | move_recount_on(u8)
  | swap(Person, Person)  // Two accounts are each let in as the other's shearer.
  | promote(Person)       // and shut out
  | raise(Stand)
  | two_days_pass
  | sign_off
  | crash

type Story = List<Event> where it.size <= 16

data Account { stand: Int?, has_been: List<Int>, is_contractor: Bool = false }

data Claim {
  claimant: Int,
  workmate: Int,
  sheep: Int,
  asked_by: Int,
  agreed_by: Int? = none,
  answers: List<(Int, Move)> = [],  // with who gave each
  stage: Stage = :with_workmate,
  is_overdue: Bool = false,
}

data Recount {
  shifts: List<Int>,
  agreements: List<(Int, Int)> = [],  // who gave each, and for which stand
  stage: RecountStage = :open,
}

data Book {
  accounts: List<Account> = [
    Account { stand: 0, has_been: [0] },
    Account { stand: 1, has_been: [1] },
    Account { stand: 2, has_been: [2] },
    Account { stand: none, has_been: [], is_contractor: true },
  ],
  first_run: List<Int> = [40, 52, 31],
  farmer_count: Int = 123,
  rates: List<Dollars> = [2.00, 2.50, 1.75],
  claims: List<Claim> = [],
  recounts: List<Recount> = [],
  is_signed_off: Bool = false,
}

const names: [Str] = ["mere", "tom", "ana"]
const shearers: [Str] = ["Mere", "Tom", "Ana"]
const second_run = [44, 45, 30]

fn Book.totals(self) -> List<Int> { List.filled_by(3, at => @first_run[at] + second_run[at]) }
fn Book.pay(self) -> List<Dollars> { List.filled_by(3, at => @rates[at] * @totals()[at]) }
fn Claim.is_open(self) -> Bool { @stage is :with_workmate | :with_contractor }

fn Book.may(self, person: Int, it: Claim, move: Move) -> Bool {
  Account { stand, has_been, is_contractor } = @accounts[person]
  is_umpire = is_contractor and not has_been.has(it.claimant) and not has_been.has(it.workmate)
  match move {
    :agree | :refuse =>
      it.stage is :with_workmate and stand == it.workmate and person != it.asked_by
    :withdraw => it.is_open() and stand == it.claimant and it.agreed_by != person
    :approve => it.stage is :with_contractor
      and is_umpire
      and it.agreed_by is some(agreer)
      and @accounts[agreer].stand == it.workmate
    :turn_down => it.stage is :with_contractor and is_umpire
    :strike_out => it.stage is :with_workmate and it.is_overdue and is_umpire
  }
}

fn Book.record(edit self, person: Int, number: Int, move: Move) {
  edit it = @claims[number]
  it.stage = match move {
    :agree => :with_contractor
    :refuse => :refused
    :approve => :approved
    :turn_down => :turned_down
    :withdraw => :withdrawn
    :strike_out => :struck_out
  }

  it.answers.push((person, move))
  if move is :agree { it.agreed_by = person }
  if move is :approve {
    @first_run[it.claimant] += it.sheep
    @first_run[it.workmate] -= it.sheep
  }
}

// How many of a stand's sheep the open claims and recounts ask for.
fn Book.sought(self, stand: Int) -> Int {
  @claims.filter(it => it.is_open() and it.workmate == stand).sum(it => it.sheep)
    + @recounts.filter(it => it.stage is :open).sum(it => max(0, -it.shifts[stand]))
}

fn Book.is_asked(self, it: Recount, stand: Int) -> Bool {
  it.shifts[stand] < 0
    and not it.agreements.any(((person, as)) => as == stand and @accounts[person].stand == stand)
}

fn Book.may_on_recount(self, person: Int, it: Recount, move: RecountMove) -> Bool {
  Account { stand, has_been, is_contractor } = @accounts[person]
  it.stage is :open and match move {
    :agree(at) | :refuse(at) => stand == at and @is_asked(it, at)
    :approve => is_contractor
      and has_been.all(at => it.shifts[at] == 0)
      and [0, 1, 2].all(at => not @is_asked(it, at))
    :withdraw => is_contractor
  }
}

const recount_moves: List<RecountMove> = [
  :agree(0), :refuse(0), :agree(1), :refuse(1), :agree(2), :refuse(2), :approve, :withdraw,
]

fn client(shed: Shed, person: Int) -> TestClient {
  [shed.mere, shed.tom, shed.ana, shed.jo][person]
}

fn goes_through(call: fn() fails calls.CallError) -> Bool {
  call() catch refusal {
    expect refusal.kind is :forbidden | :invalid
    return false
  }

  true
}

fn ask(edit book: Book, shed: Shed, person: Int, workmate: Int, sheep: Sheep) {
  is_made = goes_through(() => { _ = shed.ask(client(shed, person), workmate, sheep) })
  claimant = book.accounts[person].stand else {
    expect not is_made
    return
  }

  expect is_made
    == (not book.is_signed_off
      and claimant != workmate
      and book.sought(workmate) + sheep <= book.first_run[workmate]
      and book.claims.count(it => it.claimant == claimant) < 10)
  if is_made {
    book.claims.push(Claim { claimant, workmate, sheep, asked_by: person })
  }
}

// Everyone tries each step that they may not take on the oldest open claim, and then one is taken.
fn move_on(edit book: Book, shed: Shed, pick: Int) {
  number = book.claims.find_where(it => it.is_open()) else return
  id = ClaimId { day_id: shed.day, run: 1, number }
  var allowed = List<(Int, Move)>()
  for person in 0..4 {
    for move in Move.all {
      if book.may(person, book.claims[number], move) {
        allowed.push((person, move))
      } else {
        expect not goes_through(() => answer(client(shed, person), id, move))
      }
    }
  }

  if allowed.is_empty() { return }

  // Half of the picks are a yes, so that sheep often move.
  yes = allowed.first_where(((_, move)) => move is :agree | :approve)
  (person, move) = (if pick % 2 == 0 { yes } else { none }) else allowed[pick / 2 % allowed.size]
  answer(client(shed, person), id, move)
  book.record(person, number, move)
}

fn propose(edit book: Book, shed: Shed, shifts: [Shift]) {
  counts = List.filled_by(3, at => max(0, book.first_run[at] + shifts[at]))
  is_made = goes_through(() => { _ = shed.propose(1, counts.filter_map(it => Count.of(it))) })
  expect is_made
    == (not book.is_signed_off
      and not book.recounts.any(it => it.stage is :open)
      and counts != book.first_run
      and [0, 1, 2].all(at => book.sought(at) <= counts[at] <= max(300, book.first_run[at])))
  if is_made {
    book.recounts.push(Recount { shifts: List.filled_by(3, at => counts[at] - book.first_run[at]) })
  }
}

// As for a claim, on the latest recount, even if that's settled.
fn move_recount_on(edit book: Book, shed: Shed, pick: Int) {
  if book.recounts.is_empty() { return }
  id = RecountId { day_id: shed.day, run: 1, number: book.recounts.size - 1 }
  var allowed = List<(Int, RecountMove)>()
  for person in 0..4 {
    for move in recount_moves {
      if book.may_on_recount(person, book.recounts[id.number], move) {
        allowed.push((person, move))
      } else {
        expect not goes_through(() => answer_recount(client(shed, person), id, move))
      }
    }
  }

  if allowed.is_empty() { return }
  yes = allowed.first_where(((_, move)) => move is :agree(_) | :approve)
  (person, move) = (if pick % 4 < 3 { yes } else { none }) else allowed[pick / 4 % allowed.size]
  answer_recount(client(shed, person), id, move)
  edit it = book.recounts[id.number]
  match move {
    :agree(stand) => it.agreements.push((person, stand))
    :refuse(_) => it.stage = :refused
    :withdraw => it.stage = :withdrawn
    :approve => {
      it.stage = :approved
      book.farmer_count += it.shifts.sum()
      for at, shift in it.shifts { book.first_run[at] += shift }
    }
  }
}

fn let_in(edit book: Book, shed: Shed, changes: [(Int, Int?)]) {
  jo = shed.jo
  for (person, _) in changes { turn_out(jo, names[person]) }
  for (person, stand) in changes {
    book.accounts[person].stand = stand
    at = stand else continue
    book.accounts[person].has_been.push(at)
    jo.send(Server.sign_ins.let_in(id_of(jo, names[person]), shed.shearer_ids[at]))
  }
}

fn take_place(edit book: Book, shed: Shed, event: Event) {
  jo = shed.jo
  match event {
    :ask(person, workmate, sheep) => ask(edit book, shed, person, workmate, sheep)
    :move_on(pick) => move_on(edit book, shed, pick)
    :propose(shifts) => propose(edit book, shed, shifts)
    :move_recount_on(pick) => move_recount_on(edit book, shed, pick)
    :swap(one, other) => if one != other {
      swapped = [(Int(one), book.accounts[other].stand), (Int(other), book.accounts[one].stand)]
      let_in(edit book, shed, swapped)
    }
    :promote(person) => {
      jo.send(Server.people.set_role(id_of(jo, names[person]), :contractor))
      book.accounts[person].is_contractor = true
      let_in(edit book, shed, [(person, none)])
    }
    :raise(stand) => {
      _ = jo.send(editing_shearer(jo, shearers[stand], details => { details.ewes += 0.05 }))
      if not book.is_signed_off { book.rates[stand] += 0.05 }
    }
    :two_days_pass => {
      wait(48h)
      for edit it in book.claims { it.is_overdue = true }
    }
    :sign_off => {
      seen = Seen.of(Summary { details: at_glenmore(), totals: book.totals(), pay: book.pay() })
      is_signed = goes_through(() => jo.send(Server.sign_off.sign(shed.day, seen)))
      is_settled =
        not book.claims.any(it => it.is_open()) and book.recounts.all(it => it.stage is not :open)
      expect is_signed == (not book.is_signed_off and is_settled)
      if is_signed { book.is_signed_off = true }
    }
    :crash => {
      kill()
      start([])
    }
  }
}

fn compare(book: Book, shed: Shed) {
  pay = book.pay()
  expect shed.jo.send(Server.pay.wages(none)).rows.map(row => row.pay) == pay
  for person, account in book.accounts {
    if account.stand is some(stand) {
      expect earned(client(shed, person)) == pay[stand]
      line = copy client(shed, person).send(Server.pay.sheet(none, none)).lines[0]
      shift = book.recounts.filter(it => it.stage is :open).sum(it => it.shifts[stand])
      expect (line.gaining.by_recounts, line.losing.by_recounts) == (max(0, shift), max(0, -shift))
    }

    if account.stand is none and not account.is_contractor { continue }
    tally = tally_of(client(shed, person), shed.day)
    expect tally.totals == book.totals()

    figure = if account.is_contractor { some(pay.sum()) } else { none }
    listed = copy client(shed, person).send(Server.days.list())[0]
    expect days_figure(tally.pay) == figure and listed.earned == figure
    expect tally.pay == if account.is_contractor { some(copy pay) } else { none }
    expect listed.open_claims == book.claims.count(it => it.is_open())
    expect listed.open_recounts == book.recounts.count(it => it.stage is :open)

    expect tally.runs[0].cells.map(cell => cell.count) == book.first_run
    expect tally.claims.map(card => card.stage) == book.claims.map(it => it.stage)
    for number, card in tally.claims {
      expect card.moves == Move.all.filter(move => book.may(person, book.claims[number], move))
    }

    expect tally.runs[0].farmer_count == book.farmer_count
    expect tally.runs[0].cells.map(cell => cell.losing) == [0, 1, 2].map(at => book.sought(at))
    expect tally.recounts.map(card => card.stage) == book.recounts.map(it => it.stage)
    offers =
      book.recounts.map(it => recount_moves.filter(move => book.may_on_recount(person, it, move)))
    expect tally.recounts.map(card => copy card.moves) == offers

    recounts_to_answer = offers.count(moves => moves.any(move => move is :agree(_) | :approve))
    expect client(shed, person).send(Server.inbox.count()) - recounts_to_answer
      == book.claims.count(it => book.may(person, it, :agree) or book.may(person, it, :turn_down))
  }
}

// A shearer's name only goes on what was done by the account that's theirs today.
fn Book.name_for(self, person: Int, stand: Int) -> Text {
  name = shearers[stand]
  if @accounts[person].stand == stand { name } else { "Someone who no longer signs in as {name}" }
}

fn Book.trail(self, it: Claim) -> List<Text> {
  ["{@name_for(it.asked_by, it.claimant)} asked"] + it.answers.map(((person, move)) => match move {
    :agree => "{@name_for(person, it.workmate)} agreed"
    :refuse => "{@name_for(person, it.workmate)} refused"
    :withdraw => "{@name_for(person, it.claimant)} withdrew it"
    :approve => "The contractor approved"
    :turn_down => "The contractor turned it down"
    :strike_out => "The contractor struck it out, unanswered"
  })
}

fn compare_cards(book: Book, shed: Shed) {
  tab = shed.jo.open_tab("/")
  for number, it in book.claims {
    expect tab.texts(css("#claim-1-{number} .trail b")) == book.trail(it)
  }
}

fn play_out(story: [Event]) {
  play(() => {
    shed = monday()
    var book = Book {}
    for event in story {
      take_place(edit book, shed, event)
      compare(book, shed)
    }

    compare_cards(book, shed)
  })
}

test "the server agrees with a tally book that's kept by hand" (story: Story)
    with scenarios, test_tabs {
  set_time_limit(5m)

  // These give the story something to argue over.
  opening: List<Event> = [:ask(0, 1, 30), :move_on(0), :ask(2, 0, 3)]
  play_out(opening + story)
}

test "the server agrees with the hand-kept book while a recount and a claim are open" (story: Story)
    with scenarios, test_tabs {
  set_time_limit(5m)
  opening: List<Event> = [:ask(0, 1, 30), :move_on(0), :propose([3, -20, -1]), :move_recount_on(0)]

  // These take whatever is open as far as it will go.
  ending: List<Event> = List.filled(4, :move_recount_on(0))
  play_out(opening + story + ending)
}
