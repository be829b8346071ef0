# Notes

## Open questions
None.

## Rules that must always hold

### Who may see and do what
- **Someone who has only joined** sees nothing of the gang until the contractor says which shearer they are.
- **A shearer** sees everyone's counts, usual pace, claims and recounts, but only their own rates and pay. They claim sheep for their own stand, withdraw their own claims, and answer the claims and recounts that would lower their own count.
- **The contractor** sees everything. Only she keeps the gang, the rates and the days, writes up runs, proposes and withdraws recounts, gives the final word and signs a day off. She can't claim or agree for a shearer, or overrule one who refuses.
- **An invitation** can't be accepted once its sender has been disabled or made a shearer, unless it's from a release that didn't record senders.

### The tally
1. The stands in a run always add up to the farmer's count as recounted. Claims only move sheep between stands.
2. A claim moves nothing until the workmate has agreed and then the contractor has approved. The account that agreed has to be the workmate's at the moment of approval, unless none was recorded. Exactly the sheep that were claimed then move, once.
3. A claim that's refused, withdrawn or struck out leaves the tally alone.
4. Open claims and recounts together never ask a stand for more sheep than it has in that run, so no count goes below zero.
5. Only the shearer who would gain the sheep can claim them, and nobody claims from themselves. Nobody has two stands on a day.
6. What a claim asks for never changes, and a settled claim is never reopened or removed. Each answer goes on its record, with who gave it and when, and is never edited.
7. Nobody gives the final word on a claim that they're part of. That's any account that signs in as either of its shearers, or ever did, even by mistake or before the claim was made. Another contractor has to decide it. Nor does an account answer a claim that it made, or withdraw one that it agreed to, whoever it has since been let in as.
8. A day can't be signed off with a claim or a recount open. Once it's signed off, its tally and its pay never change.
9. A count that's been written stays on show, unchanged, even if its run is rubbed out or recounted, and that includes the farmer's. Rubbed-out counts never count toward totals, pay or pace.

### Recounts
10. A recount never lowers a shearer's count unless the account that's theirs at its approval agreed to that very recount, as that shearer.
11. Only approval changes anything. It changes the stands and the farmer's count together, once, by just the gains and losses that were proposed.
12. No account approves a recount if it is, or ever was, a shearer whose count that changes.
13. A recount's terms and answers are never edited or removed, and a settled one stays settled. So a run that has had one is never rubbed out.

### Pay
14. A shearer's pay is their count times their rate for that sort of sheep. Sheep in dispute are paid to the stand that has them. A day that's signed off is paid at the rates that applied at that moment.
15. No shearer can find out another's rates or pay. So only a contractor is sent what a day has earned the gang, and a printed tally has no money on it, signed off or not.
16. What a week's days have earned adds up to that week's "To pay" under Wages, to the cent.
17. What a real day has earned never changes once it's signed off.
18. A day is only signed off at the pay that each stand had for it when the contractor was asked.

### The sample
19. No shearer from outside the sample is ever given a stand on a sample day. A stand that an earlier release gave stays.

Days from the sample are the one exception to the other rules. They arrive with claims already made, and clearing the sample removes them whole. They never become real days, and are left out of everyone's pay as soon as there's a real one. That goes for whatever is written on them later, even once they're signed off.

### Names
20. Whatever a shearer is called, a loss is drawn as a loss: the count before is left of the arrow, and the count after is right of it, beside their name. No name of a shearer, a farm or an account reorders the words or figures around it.

## Other rules
- A day is at one farm, on ewes, hoggets or lambs, with up to 12 stands and four runs. Moving to another farm or flock starts another day, which may have the same date.
- A day can't be dated later than it is anywhere on Earth. It can be removed until a run has been written up, and signed off from then on, even if every run has been rubbed out.
- A shearer who arrives late gets a new stand, and can't claim from the runs before that, or be given sheep in them by a recount. One who misses a run is written up as 0.
- Claiming, proposing a recount, signing off, rubbing out, removing a day and shutting an account out are refused if someone has changed what they were about since it was shown. The person can look and try again.
- A written count is at most 300, though claims can take a count higher. A recount may keep or lower such a count, but can't propose raising any to more than 300. A shearer may make 10 claims on one run.
- The contractor may rub a run out, but only for 15 minutes, and only if it has had no claim or recount, even one that was withdrawn. After that, only claims and recounts change it.
- A run that's rubbed out can be written again at any later time, with any counts, and then has another 15 minutes. Its day lists each rubbed-out writing, in the order that they were written. Where a stand's written count differs from one of those, the drawing notes each earlier figure once.
- Shearers may claim until the contractor signs the day off. She may do that as soon as no claim or recount is open, and can't undo it.
- The question before signing off names the number and sort of sheep, the farm, the date, and the figure if the day has one, even $0.00. She's refused if any stand's pay for the day differs by the time that she confirms, even if the figure doesn't. A new rate that leaves that pay alone, or that the question already counted, doesn't stop her.
- A refusal ends a claim, and the shearer may claim again, up to their limit. If the workmate hasn't answered after 48 hours, the contractor may strike the claim out.
- A contractor who has a stand may still write up their own count, set their own rate and sign the day off.
- A shearer may withdraw their claim until the contractor has decided. A workmate can't take back an answer.
- A claim's card names a shearer only for what their present account did. Otherwise it says "Someone who no longer signs in as Tom". That's the only warning if the asker has been shut out, and their claim can still be approved.
- While the account that agreed doesn't sign in as the workmate, the claim still waits for the contractor, but can only be turned down or withdrawn. Its card, and the refusal to approve it, say that the shearer can claim again unless they've made their 10 on that run. Letting that account back in as the workmate restores its agreement, and disabling it doesn't undo one.
- Until a day is signed off, a contractor may propose a recount of any written run that has none open. She gives a reason, and counts that add up to the farmer's, which may stay the same. At least one stand has to change.
- A recount is a fixed gain or loss for each stand, whatever claims are approved while it's open, so those can take its result past 300. It can't take sheep that open claims ask for. Those that it would take can't be claimed, and nor can those that it would give, until it's approved.
- A claim form that's open when a recount is approved shows the new counts and can still be sent, as it can after another claim is approved.
- Each shearer who would lose by a recount agrees or refuses, in any order, even if they proposed it. An answer can't be taken back, and one refusal ends the recount. While the account that agreed doesn't sign in as that shearer, they're asked again. Disabling it doesn't undo its agreement.
- Once all who would lose have agreed, a contractor may approve the recount, even its proposer. Any contractor may withdraw an open one. A new recount needs fresh agreements, and a run may have any number.
- An open recount is marked in the drawing, the headline and the pay sheet as an open claim is, and the farmer's row notes the proposed count. Its card names people as a claim's does. That shows each changed count before and after, as the run stands while it's open, and afterwards as the run stood when it was settled.
- Usual pace is the middle count of a shearer's last 20 runs on the same sort of sheep, on earlier dates, leaving out runs of 0. For a real day it leaves out the sample's too.
- A new rate applies to every day that isn't signed off. Pay is shown by the week, from Monday.
- What a day has earned is the sum of what its stands are paid for it, so open claims and recounts don't alter it. A contractor has it in the list of days, and in a sentence under the day's headline. A day with no sheep, even one written up as all 0, has $0.00 and no sentence.
- If the tally is printed with the question before signing off open, only that question's heading is printed, without the figure.
- A sample day whose pay no longer counts has no sentence, and a dash in the list, which sorts below $0.00.
- The list of days flags a day's open claims and open recounts, as in "2 open claims and 1 open recount".
- A pay sheet's "could add" and "could take" each name what's behind that amount, for that shearer in that week: "Open claims", "Open recounts" or "Open claims and recounts".
- A shearer needs no account to have a stand and be paid, but does to claim or answer. The forms for a claim and a recount warn if someone who would lose sheep has none, or has one that's disabled or whose invitation hasn't been accepted, and they may still be sent.
- No two shearers share an account, or a name, whatever its case and spacing.
- An invitation belongs to whoever sent it last. Asking for a forgotten password doesn't change that, and nor does giving the invited account another role. When its sender is disabled or made a shearer, it ends as if it had been deleted under Accounts, and enabling or promoting them doesn't bring it back.
- A shearer who has left isn't offered a stand, but can still sign in until their account is disabled.
- Under a day's headline, a link counts its claims that are this person's to answer, as the workmate or as the contractor, and its recounts that they can now agree to or approve. It leads to the first on the page. The badge on Claims counts the same, for every day.
- The Claims screen has every open claim and recount, and the settled ones from the last seven days of shearing.
- The sample loads only into an empty gang. Clearing it keeps any of its shearers who have a stand on a real day.
