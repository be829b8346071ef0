# Whose Sheep Were Those

This is a tally book for a shearing gang, which the contractor and the shearers each sign in to. Shearers are paid by the head, so it matters when sheep are counted to the wrong person. Here they can be claimed back, with a record of who agreed.

A **stand** is one shearer's place along the board of the shed, where they work for the day. A **run** is two hours of shearing, and a day has four. After each run, the contractor writes up every stand's count, and those have to add up to the farmer's count.

- A shearer who thinks that some of their sheep went on the wrong stand **claims** them. The workmate agrees or refuses, and the contractor then has the final word.
- If a run was miscounted, the contractor proposes a **recount** from the day's **⋯** menu. She can approve it once everyone who would lose sheep has agreed.
- When all of those are settled, she **signs off** the day, which makes its counts and its pay final. That can't be undone.

The day is drawn as a newspaper would draw it, with a mark for each sheep, the disputed ones in red, and each shearer's usual pace behind. Shearers see everyone's counts, but only their own pay. NOTES.md has the rest of the rules.

## Try it: settle a claim

You need Stet, and Node 22.15 or later. Run this in the project's folder, which starts an empty tally book and saves it in data/.

    ADMIN_EMAIL=jo@example.com ADMIN_PASSWORD=four-runs-a-day stet run --watch

1. Once it prints "Open http://127.0.0.1:8081", open that address. Sign in as `jo@example.com`, with the password `four-runs-a-day`. You're the contractor.
2. Press **Load the sample**, which adds an invented gang. Below the drawing is an open claim from run 3, "Tama claims 4 from Mere", and Mere has to answer it.
3. Open the same address in a private window, and press **Create an account**. Enter `mere@example.com`, the name `Mere` and the password `wool-and-raddle`, and press **Join**.
4. No mail is sent, but the terminal prints a code under "Your code to join". Enter that, and press **Join** again. Mere is now waiting to be let in.
5. In Jo's window, go to **Gang**. Beside mere@example.com, choose Mere and press **Let in**.
6. Mere's window now shows the tally. Press **Agree** on Tama's claim, and again in the dialog. No sheep have moved yet.
7. In Jo's window, go back to **Tally**. Press **Approve** on that claim, and again in the dialog.

Four sheep move from Mere to Tama, and the farmer's count stays as it was.

| | Run 3, before | Run 3, after | The day, before | The day, after |
|-|-|-|-|-|
| Mere | 60 | 56 | 170 | 166 |
| Tama | 46 | 50 | 149 | 153 |
| Farmer's count | 223 | 223 | 676 | 676 |

To make a claim of your own, press **Claim sheep** in Mere's window. To keep a real gang's tally, press **Clear the sample**, add your shearers and their rates under **Gang**, and press **Start a day** under **Days**. Each shearer then joins and is let in, as Mere was.

## Limits to know about
- The contractor can rub out a mistyped run for 15 minutes, but any claim or recount stops that, even one that was withdrawn. Once a run can't be rubbed out, a shearer who was left off the board can't get its sheep, and no count falls without its shearer's agreement.
- A new rate reprices every day that isn't signed off, including earlier ones. Renaming a shearer renames them everywhere, and changing a day's date or its sort of sheep leaves no trace.
- A contractor who shears should be let in under **Gang** before being promoted. Otherwise they can approve a recount of their own count. Either way, they can write up their own count, set their own rate and sign the day off.
- Each flock counts as one of the seven days under "Settled lately", even if several share a date.
- Searching the list of days misses the weekdays and the Standing column. A form's sum misses full-width digits, such as ２５, though they're saved.

## What's proved
In short, it's proved that a run's counts always add up to the farmer's. A claim or a recount changes them only once whoever would lose sheep has agreed, and a contractor has then approved. Pay is each count times its rate, a signed-off day's counts and pay never change, and nothing that a shearer is sent depends on a workmate's saved rates. Everything on the page is only tested, as is the rule that a fair request is accepted.

The two lists below give the detail. `stet prove` shows all of it, taking Stet's own libraries on trust, including who they say is calling. A proof says nothing of a request that crashes, which saves nothing.

### For every change to the tally book, including any that's added later
- The counts in a run add up to the farmer's count as recounted, and none is below zero.
- Open claims and recounts together never ask a stand for more sheep than it has in that run.
- A claim is made by the account that's on the stand that would gain. It's approved only after the workmate's account has agreed, and that's never the account that made it. The account that agreed still signs in as the workmate when the claim is approved, if it was recorded.
- The final word is a contractor's, and never that of an account that signs in as either shearer, or ever did.
- An approval moves exactly the sheep that were claimed. Asking, agreeing and refusing move none.
- A claim's terms never change, and a settled claim stays settled.
- Each step of a claim adds one answer to its record, with that move, the account and the time. No answer is edited or removed.
- Only a contractor proposes a recount, and a run has at most one open. It's approved only when each shearer who would lose by it has agreed to that recount, from the account that signs in as them at that moment. No other shearer can answer, and no answer is taken back.
- Only a contractor approves or withdraws a recount. It's never approved by an account that signs in as a shearer whose count it changes, or ever did.
- Approving a recount makes exactly the gains and losses that were proposed, and brings the farmer's count to the proposed one. No other step changes a count.
- A recount's terms never change, and a settled one stays settled. Each step adds one answer to its record, with the account and the time, and none is edited or removed.
- A run's written counts, the farmer's among them, are never edited. A run can only be rubbed out in its first 15 minutes, and before any claim or recount. Its writing is then kept as it was, with the time, and is never edited or removed. Nor is its day removed.
- A day isn't signed off with a claim or a recount open. Signing off saves every stand's rates as they were at that moment, and after that its runs and those rates never change. So nor does what it has earned.
- Every stand has a shearer and a rate, and is never handed to someone else. Nobody has two stands on a day, each shearer's rates are saved as their own, and an account only signs in as someone who is in the gang.
- Only a contractor changes the gang, the rates and the days, and nobody chooses which shearer they sign in as.

The sample is the exception. Its days are added with their claims already made, and can be removed whole. It's proved that they only come into an empty gang, that no day or shearer changes from sample to real or back, and that only the sample's shearers are given a stand on its days.

### For the requests that the server takes today
- A day's totals are each stand's counts in its runs, and add up to the farmer's counts as recounted. That each stand is sent with the right shearer's name is only tested.
- A day's tally is sent with every count that was written on it, as it was written, including the rubbed-out ones that were kept.
- A pay sheet has one line for each day of the week on which that shearer had a stand. Each pays their count times their rate for that sort of sheep, which is the saved rate once the day is signed off. The wages add up those lines, under the right name, for everyone who had a stand. Once there's a real day, the sample's have no lines.
- A contractor's list of days has every day once. There, a day's figure is the sum of what its stands are paid for it, and a sample day has none once there's a real day. The amounts that are sent with her tally add up to the same figure. The figures for a week's days add up to that week's wages, to the cent.
- Nothing that the tally book sends a shearer depends on a workmate's saved rates, whether today's or a signed-off day's. That includes refusals. A shearer is never sent a day's figure or its pay by stand, and is never refused their own pay.
- Someone who has only joined gets no tally, days, claims or pay.
- Writing up a run, making a claim, answering a claim or a recount, and adding a shearer save what was sent. Editing a shearer changes nobody else, and the name and rates that come back are the ones saved. That those are what was typed is only tested.
- A recount is only proposed if the run still has the counts that the contractor was shown, and saves the difference from those. Its counts add up to its farmer's count, change at least one stand, and raise none to more than 300.
- A claim is only made if its run hasn't been rubbed out since the shearer was shown it.
- A day is only signed off with the date, the sort of sheep and the totals that the contractor was shown, and each stand is then owed just what it was when she was asked. A contractor's tally is sent with those amounts.

Those last three take the page's word for what it showed.

The proof that rates are private covers the requests in src/privacy.stet: the tally, the days, the claims, the pay sheet, a person's own name, who can't sign in, making a claim, and answering a claim or a recount. It doesn't cover how long they take. Only the pay sheet, the wages, a day's pay by stand, and listing or editing the gang can read a rate, which the compiler checks. That nothing the contractor does copies a rate or a figure to where shearers can see it is only tested.

## What's checked as it runs
Two things are checked at each change, and aren't proved. Only a contractor sets someone else's name, and an invitation is only open while its recorded sender is a contractor who can sign in.

## What's only tested
Tests cover the page, and these other things that no proof does.
- Everything on the page, including the drawing, the wording of the answers on a card, when it says that a shearer can claim again, the sums and labels of a pay sheet, the sum under "To pay", the figure that a tally shows, and how a day's figure is worded and sorted.
- That the page sends what it showed, that a card doesn't put a shearer's name to another account's answer, and that no two shearers' names differ only in case or spacing.
- Usual pace, which week the pay screens open on and link to, the rest of the list of days, the lists of claims and recounts, whose turn it is, the sheep shown as in dispute and how many of them are a recount's, the order of what was rubbed out, and that the tally sends each claim and recount as it's saved.
- That a printed tally has no money on it.
- The counts before and after on a recount's card.
- That a name that's written from right to left doesn't reorder what's around it. The counts on forms and cards are measured in Chromium, and the rest is checked in each screen's text.
- That the contractor's other changes save just what was asked for.
- That a fair request is accepted. It's proved that a run takes a fair claim, each of its approvals and a fair recount, and that a recount takes each fair answer, but not that the server's other checks let them through.
- That the forms warn just when someone who would lose sheep can't sign in.
- That only a contractor can tell someone's email address.
- That each invitation's sender is recorded, that one which has ended can't be used, and that no others end with it.
- Races, lost replies, crashes and restarts.

src/model.tests also plays generated stories against a tally book that's kept by hand. `stet test --scripts` runs it all, and opens the built page in Chromium.

## Whom it trusts
The contractor types the counts and says which account is whose. The rules tell accounts apart, and not people, so she could pose as a shearer with a second account, and nothing here would stop her. She would have to approve while that account was still let in as them. Once the real shearer is let back in, the claim's or the recount's card shows that it wasn't their account. A recount that only adds sheep needs no shearer's agreement, and the farmer is never asked. An account that she lets in as a shearer sees that shearer's pay. She can make others contractors, and any of them can then demote or disable the rest.

When a contractor is disabled or made a shearer, the invitations that they sent last and that haven't been accepted end. Accounts that have already accepted stay as they are, even a contractor's, so look through **Accounts** when you remove one.

## A book from an earlier release
A book that an earlier release saved still opens. As a new release starts, it checks that the rates have the right owners, and that the runs, stands, shearers, sign-ins and rates fit together. But those releases recorded less, and allowed more:
- The first didn't record which account made a claim or an answer, or who had been shut out. So a sign-in that ended under it isn't known. For its claims, as for the sample's, any account that's known to have been the shearer counts as the author, and an agreement counts whoever signs in as the workmate now.
- The first releases didn't keep the runs that were rubbed out, so those aren't listed.
- An invitation whose sender wasn't recorded doesn't end when that contractor is removed. Delete those by hand, under **Accounts**.
- A real shearer who was given a stand on a sample day keeps it.

## The code
- src/dispute.stet, recount.stet and run.stet are the heart of it: a claim's steps, a recount's, and a run's counts. `claim` is a word of Stet's, so there a shearer's claim is called a dispute.
- src/state.stet has the saved tables and their rules, and src/access.stet says who may see what.
- src/rules.stet, run_rules.stet, recount_rules.stet, valid.stet, pay_rules.stet, earnings_proofs.stet and privacy.stet spell out what's proved.
- src/earnings.stet works out what a day pays, and src/pay.stet makes pay sheets and wages from that.
- site/src/ is the page. There, graphic.stet and marks.stet draw the tally, and card_view.stet draws a claim or a recount.
- share/ has what both the server and the page use, such as the cards and the names.
- src/helpers/ has what the tests share.

The page uses Stet's look, data tables, sortable list, dialogs, menus, toasts and icons. The tally isn't an extra/data_table, since it's one drawing on a shared scale, with rows in the order of the stands and a phone layout of its own. Shearers are picked from a plain select and not a combobox, since a gang is a dozen names.

## Putting it online
Stet's pages are experimental.

For a hosting service, run `stet release --verify --target x86_64-linux-gnu` and then `stet deploy docker`, which adds a Dockerfile and out/backup. Ship everything in out/, and give it these settings. `stet doc DEPLOY BACKUPS` has the rest.
- HOST=0.0.0.0 serves other machines, and PORT is 8080 by default. HOSTS lists the names that people call it by, separated by commas, such as tally.example.com or a router's nas.lan or nas.fritz.box. The server refuses any other, apart from an address or a local name such as localhost.
- STET_BEHIND_PROXY=https says that a proxy in front of it handles TLS. With no proxy, as on a local network, set it to `none`. Passwords and cookies then travel unencrypted.
- DATA is the folder that it saves in, which has to be on a disk that lasts. After the first start, set DATA_THERE=1, so that it won't start empty if that disk is missing. Back it up with `out/backup --from FOLDER --to NEW_FOLDER`, and never with cp.
- ADMIN_EMAIL and ADMIN_PASSWORD add the contractor. Use an address that's yours, since its mail can reset the password. If no contractor can sign in, a new address adds another.
- SMTP is the mail relay's HOST:PORT, and SMTP_LOGIN is user:password@HOST if it needs a login. MAIL_FROM is the sender's address, and SITE_URL is where a mail's links lead.
