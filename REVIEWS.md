# Reviews

## 2027-01-09, at 389fd84
I read the code, and ran the built server with its page in Chromium, at phone, tablet and desktop widths. I tried strangers, a contractor demoted with Wages open, ten claims racing for the same sheep, an approval repeated after a kill, a claim sent in an outage, dialogs left open while the day changed, the sample loaded and cleared, odd names, numbers and dates, 12 stands of 300, and 1,500 days. No sheep went missing, no shearer was sent another's pay, and nothing panicked. The days of each of 215 weeks added up to its wages.

### Bugs
Both start from a day of ewes with Mere, Tom and Ana, at $2.00, $2.50 and $1.75. Run 1 is 40, 52 and 31, and run 2 is 44, 45 and 30.

**1. A day can be signed off for good at a figure that the contractor wasn't shown.**
- **Input:** Her tally says "The gang has earned $517.25 so far." She presses **Sign off**, and is told "The tally and the pay will be final". Her phone loses its signal. A second contractor raises Tom's rate for ewes to $3.00. She presses **Sign it off**, still looking at $517.25, and the signal comes back.
- **Right answer:** It's refused, so that she can look and try again. NOTES.md says that signing off is refused if someone has changed what it was about since it was shown. A change to the sort of sheep is refused for just this reason, that it changes the pay.
- **What it did:** It signed off with no warning, and said "The gang earned $565.75." It does so with a good signal too, where the figure changes behind the dialog. With Ana's rate mistyped as 17.50, the day was signed off at $1,478.00, and stayed there once the rate was put right.

**2. Searching the list of days misses words that the list shows.** This one is minor.
- **Input:** Mere claims 4 from Tom, so the day's row reads "Sat, Jan 9, 2027", "Glenmore" and "1 open claim". Search for `open claim`.
- **Right answer:** That day, since its row has those words. It's how someone would look for the days that are held up.
- **What it did:** It said "No results". So did `Sat`, and `Not signed off` for a day that's marked so. `Glenmore`, `Jan 9` and the number shorn are found.

### For the owner to decide
I saw each of these. They may be deliberate, but each could hurt someone.
- **The contractor's printed tally has the day's figure.** If she pins it up before and after a claim, shearers can work out the difference between two rates, which is why it's kept from their screens.
- **A shearer who was left off the board can't get that run's sheep.** With Ana's 31 written on Tom's stand, and a late stand for Ana, both her claim and a recount are refused. Once the run can't be rubbed out, Tom is paid for them.
- **A count that's too high can't be lowered for a shearer with no account.** With 52 written for Tom's 25, the recount can't be approved, so he's overpaid $67.50 unless he joins and agrees.
- **The contractor can lower pay with nobody's agreement.** She can rub out a day's only run and sign the day off at $0.00, though the writing stays on show. She can also change a written day to lambs, or to another date, and the tally doesn't say that she did. A day that was mistyped as 2026 was signed off, and is missing from this week's pay for good. The sign-off question names neither the date nor the sort of sheep.
- **A recount that only adds sheep needs nobody's agreement, and isn't in the headline.** One that took Tom from 52 to 300 was approved at once.
- **Two names can be drawn alike.** "Тom", with a Cyrillic Т, is accepted beside "Tom".

### The gate can fail by chance
test/play.sh failed on this review's first landing, and in 1 of 60 runs afterwards, with no code changed. Both times the toolchain's screenshot script stopped with `ENOTEMPTY` as it removed Chromium's profile folder, probably because Chromium was still writing there. Neither failure named a fault in the server or the page. To see it, repeat `stet test --scripts --only play`, which takes about 2 seconds a run.

## 2027-01-09, a second review, at c8f6aae
I read the code, and tried what the review above didn't, mostly with the built server and its page in Chromium. Its two bugs are still open, since no code has changed.

- **Saved data:** books from three earlier releases, each killed with claims open and then upgraded; two servers on one folder; and a journal cut short. The upgrades kept the wages and the open claims, and the second server was refused. A cut journal is refused after a clean stop. After a kill, the store starts on what's left, and logs a warning.
- **Accounts:** two contractors demoting each other at once, inviting an address that's taken, restarts with ADMIN_EMAIL set to a disabled contractor's, a shearer's and a new address, being disabled or shut out with a screen open, and Back on a shared phone after signing out.
- **The page:** Back, a reload or a new day with a form open, two people editing one rate, a recount typed while another is approved, odd ways of typing rates and counts, names in other scripts, far time zones, 39 shearers in a week's wages, and a day with 480 open claims, which took about 4 seconds to draw.

No saved count or pay came out wrong, no shearer was shown another's pay, and nothing panicked.

### Bugs
Both start from the same day as above.

**1. For a shearer whose name is written from right to left, a loss is drawn as a gain, and a gain as a loss.**
- **Input:** Under Gang, give Tom an Arabic name, علي. The contractor proposes run 2 as 44, 25 and 30, with 99. Look at the recount's card. It takes a picture to see this, since the page's text is in the right order.
- **Right answer:** "45 → 25" beside his name. NOTES.md says that the card shows each changed count before and after, and it's what he goes by when he answers.
- **What it did:** It drew "25 → 45", with the arrow pointing at 45, as if he'd gain the 20 that he'd lose. The recount form does the same, and so does the settled card, which stays on record with no drawing to correct it. On the card of Mere's claim for 4 in run 1, both seem to gain: hers has "40 → 44", and his "48 → 52". With a Hebrew name, דוד, a rise from 30 to 38 was drawn as "38 → 30". The saved counts and the notes in the day's drawing are right.

**2. A count typed in full-width digits is saved, but the form's sum and preview leave it out.** This one is minor.
- **Input:** In **Recount run 1**, type `２５` for Tom and `９６` for the farmer, as a Japanese or Chinese keyboard can.
- **Right answer:** "The stands add up to 96, which matches the farmer" and "Tom 52 → 25", or else the digits are refused.
- **What it did:** It said "The stands add up to 71", listed no change, and then proposed Tom 52 → 25. The form for writing up a run also said that the stands were 40 short, and then saved the run with those 40.

### For the owner to decide
I saw each of these. They may be deliberate, but each could hurt someone.
- **A shearer can lock in a slip that favors him.** The contractor typed 92 for Tom's 29, with a farmer's count to match. Tom claimed 1 sheep and withdrew it, so she couldn't rub the run out, even within its 15 minutes. He then refused the recount, and keeps $157.50 for sheep that don't exist.
- **A new rate changes the pay for past weeks.** A day from the week before was held open by a claim, so it couldn't be signed off. Lowering Tom's rate took his pay for it from $242.50 to $194.00. The rate's form warns of this, but she can't give a rate for new days alone.
- **Renaming a shearer rewrites days that are signed off.** With Tom renamed Kim, a final day says that Kim has the top tally, and its card says "Kim agreed", over Tom's words. Nothing shows the old name. That suits a misspelling, but not a contractor who reuses a leaver's row.
- **A contractor who shears isn't offered a link to their stand.** Bo was invited as a contractor and given a stand. Gang says "No account yet" for Bo, and has no way to let that account in while it's a contractor's. So rule 12 doesn't apply, and Bo proposed and approved a recount of his own count, from 50 to 80. Its card says only "The contractor", so nobody can tell which one it was.
- **A disabled contractor's invitations still work.** Bo invited a second address as a contractor, and Jo then disabled Bo. The link was used afterwards, and that account disabled Jo.
- **Real counts written on a sample day drop out of the wages.** A sample day can be given a real farm's name and a run. Wages pays it, with nothing there to say that it's the sample, until a real day is started. The week then went from $13,415.35 to $0.00. The sample's tally warns of this, but the form that starts the day doesn't.
- **A claim can leave the Claims screen as it's refused.** "The last seven days of shearing" counts each flock as a day. With seven later ones, on just four dates, Mere's claim was refused and wasn't under "Settled lately". She'd only learn the answer by opening its day.
- **A new day closes a claim that's being typed on the first screen.** That screen jumps to the new day. Her words are quoted in a notice, but she has to find the day and start again.
