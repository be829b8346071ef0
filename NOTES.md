# Notes

## Open questions
None.

## Rules that must always hold

### Who may see and do what
1. Someone who has only joined sees nothing of the gang until the contractor says which shearer they are.
2. A shearer sees everyone's counts, usual pace, claims and recounts, but can't find out another's rates or pay. So only a contractor is sent what a day has earned the gang, and a printed tally has no money on it, signed off or not.
3. A shearer claims sheep only for their own stand, and never from themselves. They withdraw their own claims, and answer the claims and recounts that would lower their own count. Nobody has two stands on a day.
4. The contractor sees everything. Only she keeps the gang, the rates and the days, writes up runs, proposes and withdraws recounts, gives the final word and signs a day off. She can't claim or agree for a shearer, or overrule one who refuses.
5. No account gives the final word on a claim if it signs in as either of its shearers, or approves a recount that changes its own count. That holds if it ever signed in as that shearer, even by mistake or before the claim was made, so another contractor has to decide. Nor does an account answer a claim that it made, or withdraw one that it agreed to, whoever it has since been let in as.
6. An invitation can't be accepted once its recorded sender has been disabled or made a shearer.

### The tally
7. The stands in a run always add up to the farmer's count as recounted.
8. A claim or a recount changes nothing until the contractor approves it, and then does so once. A claim moves exactly the sheep that were claimed, from one stand to the other. A recount changes the stands and the farmer's count together, by just the gains and losses that were proposed. One that ends in any other way leaves the tally alone.
9. Neither is approved until each shearer who would lose sheep has agreed to that very claim or recount, as that shearer. The account that agreed has to be theirs at the moment of approval, if one was recorded.
10. Open claims and recounts together never ask a stand for more sheep than it has in that run, so no count goes below zero.
11. What a claim or a recount asks for never changes, it's never removed, and a settled one is never reopened. Each answer goes on its record, with who gave it and when, and is never edited or taken back. So a run that has had either is never rubbed out.
12. A count that's been written stays on show, unchanged, even if its run is rubbed out or recounted, and that includes the farmer's. Rubbed-out counts never count toward totals, pay or pace.

### Pay
13. A shearer's pay is their count times their rate for that sort of sheep, and sheep in dispute are paid to the stand that has them. What a day has earned is the sum of its stands' pay, so a week's days add up to that week's "To pay" under Wages, to the cent.
14. A day is only signed off with no claim or recount open, and at the pay that each stand had for it when the contractor was asked. From then on it's paid at the rates that applied at that moment, and its tally, its pay and what it has earned never change.

### Names
15. No name of a shearer, a farm or an account reorders the words or figures around it. So a loss is always drawn as a loss: the count before is left of the arrow, and the count after is right of it, beside the name.

### The sample
16. No shearer from outside the sample is ever given a stand on a sample day, and a sample day never becomes a real one.

Days from the sample are the one exception to the other rules. They arrive with claims already made, and clearing the sample removes them whole. They're left out of everyone's pay as soon as there's a real day. That goes for whatever is written on them later, even once they're signed off.

## Other rules

### Days and runs
- A day is at one farm, on ewes, hoggets or lambs, with up to 12 stands. Moving to another farm or flock starts another day, which may have the same date.
- A day can't be dated later than it is anywhere on Earth. It can be removed until a run has been written up, and signed off from then on, even if every run has been rubbed out.
- A shearer who arrives late gets a new stand, and can't claim from the runs before that, or be given sheep in them by a recount. One who misses a run is written up as 0.
- A written count is at most 300, though claims can take a count higher. A recount may keep or lower such a count, but can't propose raising any to more than 300.
- A run that's rubbed out can be written again at any later time, with any counts, and then has another 15 minutes. Its day lists each rubbed-out writing, in the order that they were written. Where a stand's written count differs from one of those, the drawing notes each earlier figure once.
- Usual pace is the middle count of a shearer's last 20 runs on the same sort of sheep, on earlier dates, leaving out runs of 0. For a real day it leaves out the sample's too.
- Claiming, proposing a recount, signing off, rubbing out, removing a day and shutting an account out are refused if someone has changed what they were about since it was shown. The person can look and try again.

### Claims
- A shearer may make 10 claims on one run, until the day is signed off, and may withdraw each until the contractor has decided. A refusal ends a claim, and they may claim again up to that limit.
- If the workmate hasn't answered after 48 hours, the contractor may strike the claim out.
- While the account that agreed doesn't sign in as the workmate, the claim waits for the contractor, but can only be turned down or withdrawn. Its card, and the refusal to approve it, say that the shearer can claim again unless they've made their 10.

### Recounts
- Until a day is signed off, a contractor may propose a recount of any written run that has none open, however many it has had. She gives a reason, and counts that add up to the farmer's, which may stay the same. At least one stand has to change.
- A recount is a fixed gain or loss for each stand, whatever claims are approved while it's open, so those can take its result past 300. The sheep that it would give can't be claimed until it's approved.
- Each shearer who would lose by a recount agrees or refuses, in any order, even if they proposed it, and one refusal ends it. While the account that agreed doesn't sign in as that shearer, they're asked again.
- Once all who would lose have agreed, a contractor may approve the recount, even its proposer. Any contractor may withdraw an open one.
- An open recount is marked in the drawing, the headline and the pay sheet as an open claim is, and the farmer's row notes the proposed count. Its card shows each changed count before and after, as the run stands while it's open, and afterwards as the run stood when it was settled.

### Both claims and recounts
- A card names a shearer only for what their present account did. Otherwise it says "Someone who no longer signs in as Tom". That's the only warning if a claim's asker has been shut out, and their claim can be approved.
- Letting an account back in as the shearer restores its agreement, and disabling it doesn't undo one.
- A shearer needs no account to have a stand and be paid, but does to claim or answer. The forms warn if someone who would lose sheep has none, or has one that's disabled or whose invitation hasn't been accepted, and they may be sent anyway.
- Under a day's headline, a link counts its claims that are this person's to answer, as the workmate or as the contractor, and its recounts that they can now agree to or approve. It leads to the first on the page. The badge on Claims counts the same, for every day.
- The Claims screen has every open one, and the settled ones from the last seven days of shearing. The list of days flags the open ones, as in "2 open claims and 1 open recount".

### Pay and signing off
- Pay is shown by the week, from Monday. A pay sheet's "could add" and "could take" each name what's behind that amount, for that shearer in that week: "Open claims", "Open recounts" or "Open claims and recounts".
- A contractor has what a day has earned in the list of days, and in a sentence under the day's headline. A day with no sheep, even one written up as all 0, has $0.00 and no sentence. A sample day whose pay no longer counts has no sentence, and a dash in the list, which sorts below $0.00.
- The question before signing off names the number and sort of sheep, the farm, the date, and the figure if the day has one, even $0.00. If the tally is printed while it's open, only its heading is printed.
- Signing off is refused if any stand's pay has changed since that question, even if the figure hasn't. A new rate that leaves that pay alone, or that the question already counted, doesn't stop it.

### The gang and its accounts
- No two shearers share an account, or a name, whatever its case and spacing.
- A shearer who has left isn't offered a stand, but can sign in until their account is disabled.
- An invitation belongs to whoever sent it last. Asking for a forgotten password doesn't change that, and nor does giving the invited account another role. One that ends with its sender is as if it had been deleted under Accounts, and enabling or promoting them doesn't bring it back.
- The sample loads only into an empty gang. Clearing it keeps any of its shearers who have a stand on a real day.
