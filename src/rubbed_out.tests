// What's left on show when a run is rubbed out.
import calls { Seen }
import tasks
import test_tabs { BrowserTab, css }
import server/scenarios { kill, start, wait }
import ../share/shed { RunNumber }
import ./days
import ./helpers/accounts { invited }
import ./helpers/fixture { after_first_run, anas_stand, meres_stand, toms_stand }
import ./helpers/requests { at_glenmore, earned, hire, rubbing_out, sign_day, tally_of }
import ./helpers/screens { in_cell, table_rows }
import ./main { play }
import ./pay
import ./run { HeadCount }

with scenarios

fn notes(tab: BrowserTab, stand: Int) -> List<Text> { tab.texts(in_cell(stand, 2, ".earlier")) }

test "a run that's rubbed out and written again a week later stays on show" with test_tabs {
  play(() => {
    shed = after_first_run()
    shed.write_up(shed.day, 2, [44, 45, 30])
    wait(5m)
    shed.rub_out(shed.day, 2)

    // The run, the counts, the farmer's count, and when it was written and rubbed out.
    kept: List<Text> = [
      "Run 2 | Mere 44, Tom 45, Ana 30 | 119 | Mar 1, 2027, 9:00 AM | Mar 1, 2027, 9:05 AM",
    ]
    tab = shed.tom.open_tab("/")
    expect table_rows(tab) == kept and tab.texts(css(".stand .total")) == ["40", "52", "31"]
    tab.close()

    wait(168h)
    shed.write_up(shed.day, 2, [80, 9, 30])
    sign_day(shed.jo, shed.day, [120, 61, 61])
    kill()
    start([])
    later = shed.tom.open_tab("/")
    expect table_rows(later) == kept
    expect notes(later, meres_stand) == ["44 before rubbing out"]
      and notes(later, toms_stand) == ["45 before rubbing out"]
      and notes(later, anas_stand).is_empty()
    expect later.texts(css(".stand .total, .farmer .total")) == ["120", "61", "61", "242"]
    expect earned(shed.tom) == 152.50
  })
}

test "each writing is kept with the stands that it had" with test_tabs {
  play(() => {
    shed = after_first_run()
    shed.write_up(shed.day, 2, [44, 45, 30])
    shed.rub_out(shed.day, 2)
    shed.jo.send(Server.days.add_stand(shed.day, hire("Kim")))
    wait(1m)
    shed.write_up(shed.day, 2, [44, 54, 30, 20])
    shed.rub_out(shed.day, 2)
    shed.write_up(shed.day, 2, [44, 45, 30, 20])
    tab = shed.ana.open_tab("/")
    expect table_rows(tab) == [
      "Run 2 | Mere 44, Tom 45, Ana 30 | 119 | Mar 1, 2027, 9:00 AM | Mar 1, 2027, 9:00 AM",
      "Run 2 | Mere 44, Tom 54, Ana 30, Kim 20 | 148 | Mar 1, 2027, 9:01 AM | Mar 1, 2027, 9:01 AM",
    ]
    expect notes(tab, toms_stand) == ["54 before rubbing out"] and tab.count(css(".earlier")) == 1
    expect tab.texts(css(".farmer .total")) == ["262"]
  })
}

test "a day whose only run was rubbed out stays, and can be signed off" with test_tabs {
  play(() => {
    shed = after_first_run()
    shed.rub_out(shed.day, 1)
    expect shed.jo.send(Server.days.remove(shed.day, Seen.of(at_glenmore()))) fails e
      and e.message.contains("has counts")

    tab = shed.jo.open_tab("/")
    tab.click("More for this day")
    expect tab.is_visible("Edit the day") and not tab.is_visible("Remove the day")
    tab.press("escape")
    tab.click("Sign off")
    tab.click("Sign it off")
    expect tab.is_visible("Signed off") and tab.texts(css("h1")) == ["0 ewes shorn at Glenmore"]
    expect tab.is_visible("Every count that was written has been rubbed out.")
    expect shed.jo.send(Server.pay.wages(none)).rows.map(row => "{row.name} {row.pay}")
      == ["Mere 0.00", "Tom 0.00", "Ana 0.00"]

    empty = shed.jo.send(Server.days.start(shed.shearer_ids, at_glenmore()))
    expect sign_day(shed.jo, empty, [0, 0, 0]) fails e
      and e.message == "This day has no counts to sign off."
    shed.jo.send(Server.days.remove(empty, Seen.of(at_glenmore())))
  })
}

test "a rubbed-out run sets nobody's pace, and a note goes by what was written" with test_tabs {
  play(() => {
    shed = after_first_run()
    for toms in [HeadCount(45), 47, 45] {
      shed.write_up(shed.day, 2, [44, toms, 30])
      shed.rub_out(shed.day, 2)
    }

    wait(24h)
    tuesday = shed.jo.send(Server.days.start(shed.shearer_ids, at_glenmore("2027-03-02")))
    tally = tally_of(shed.ana, tuesday)
    expect tally.shearers.map(it => it.usual) == [some(40), some(52), some(31)]
    expect tally.rubbed_out.is_empty()

    // A claim then moves Ana off the 30 that she was always written as.
    shed.write_up(shed.day, 2, [43, 46, 30])
    shed.agree_and_approve(shed.ana, shed.ask(shed.tom, anas_stand, 1, run: 2))
    tab = shed.ana.open_tab("/days/{shed.day}")
    expect notes(tab, toms_stand) == ["45 and 47 before rubbing out"]
    expect notes(tab, anas_stand).is_empty() and tab.count(css(".earlier")) == 2
  })
}

test "of two who rub out the same run at once, one does, and it's kept once" {
  play(() => {
    shed = after_first_run()
    contractors = [shed.jo, invited("bo", :contractor).0]
    rubbing = rubbing_out(shed.jo, shed.day, 1)
    done = tasks.map_index(2, i => contractors[i].post_call(rubbing).status() < 300)
    expect done[0] != done[1] and tally_of(shed.tom, shed.day).rubbed_out.size == 1
  })
}

// Writes the run if it's blank, and otherwise rubs it out.
data Turn { run: RunNumber, toms: HeadCount }
type Turns = List<Turn> where it.size <= 12
data Writing { run: RunNumber, counts: List<HeadCount>, is_rubbed_out: Bool = false }

test "every writing is either on the tally or listed, oldest first" (turns: Turns) {
  set_time_limit(2m)
  play(() => {
    shed = after_first_run()
    var book: List<Writing> = [Writing { run: 1, counts: [40, 52, 31] }]
    for Turn { run, toms } in turns {
      wait(1m)
      if book.find_where(it => it.run == run and not it.is_rubbed_out) is some(at) {
        shed.rub_out(shed.day, run)
        book[at].is_rubbed_out = true
      } else {
        shed.write_up(shed.day, run, [7, toms, 0])
        book.push(Writing { run, counts: [7, toms, 0] })
      }
    }

    tally = tally_of(shed.tom, shed.day)
    expect tally.rubbed_out.map(it => (it.number, it.written))
      == book.filter(it => it.is_rubbed_out).map(it => (it.run, it.counts))
    toms_total = book.filter(it => not it.is_rubbed_out).sum(it => Int(it.counts[toms_stand]))
    expect tally.totals[toms_stand] == toms_total and earned(shed.tom).units == 250 * toms_total
  })
}
