# Reviews

## 2027-01-09, at 389fd84
I read the code, and ran the built server with its page in Chromium, at phone, tablet and desktop widths. I tried strangers, a contractor demoted with Wages open, ten claims racing for the same sheep, an approval repeated after a kill, a claim sent in an outage, dialogs left open while the day changed, the sample loaded and cleared, odd names, numbers and dates, 12 stands of 300, and 1,500 days. No sheep went missing, no shearer was sent another's pay, and nothing panicked. The days of each of 215 weeks added up to its wages.

### Bugs
Both start from a day of ewes with Mere, Tom and Ana, at $2.00, $2.50 and $1.75. Run 1 is 40, 52 and 31, and run 2 is 44, 45 and 30.

**1. A day can be signed off for good at a figure that the contractor wasn't shown.**
- **Input:** Her tally says "The gang has earned $517.25 so far." She presses **Sign off**, and is told "The tally and the pay will be final". Her phone loses its signal. A second contractor raises Tom's rate for ewes to $3.00. She presses **Sign it off**, still looking at $517.25, and the signal comes back.
- **Right answer:** It's refused, so that she can look and try again. NOTES.md says that signing off is refused if someone has changed what it was about since it was shown. A change to the sort of sheep is refused for just this reason, that it changes the pay.
- **What it did:** It signed off with no warning, and said "The gang earned $565.75." It does so with a good signal too, where the figure changes behind the dialog. With Ana's rate mistyped as 17.50, the day was signed off at $1,478.00, and stayed there once the rate was put right.

**2. Searching the list of days misses words that the list shows.** This one is minor.
- **Input:** Mere claims 4 from Tom, so the day's row reads "Sat, Jan 9, 2027", "Glenmore" and "1 open claim". Search for `open claim`.
- **Right answer:** That day, since its row has those words. It's how someone would look for the days that are held up.
- **What it did:** It said "No results". So did `Sat`, and `Not signed off` for a day that's marked so. `Glenmore`, `Jan 9` and the number shorn are found.

### For the owner to decide
I saw each of these. They may be deliberate, but each could hurt someone.
- **The contractor's printed tally has the day's figure.** If she pins it up before and after a claim, shearers can work out the difference between two rates, which is why it's kept from their screens.
- **A shearer who was left off the board can't get that run's sheep.** With Ana's 31 written on Tom's stand, and a late stand for Ana, both her claim and a recount are refused. Once the run can't be rubbed out, Tom is paid for them.
- **A count that's too high can't be lowered for a shearer with no account.** With 52 written for Tom's 25, the recount can't be approved, so he's overpaid $67.50 unless he joins and agrees.
- **The contractor can lower pay with nobody's agreement.** She can rub out a day's only run and sign the day off at $0.00, though the writing stays on show. She can also change a written day to lambs, or to another date, and the tally doesn't say that she did. A day that was mistyped as 2026 was signed off, and is missing from this week's pay for good. The sign-off question names neither the date nor the sort of sheep.
- **A recount that only adds sheep needs nobody's agreement, and isn't in the headline.** One that took Tom from 52 to 300 was approved at once.
- **Two names can be drawn alike.** "Тom", with a Cyrillic Т, is accepted beside "Tom".

### The gate can fail by chance
test/play.sh failed on this review's first landing, and in 1 of 60 runs afterwards, with no code changed. Both times the toolchain's screenshot script stopped with `ENOTEMPTY` as it removed Chromium's profile folder, probably because Chromium was still writing there. Neither failure named a fault in the server or the page. To see it, repeat `stet test --scripts --only play`, which takes about 2 seconds a run.
