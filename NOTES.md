# Notes

## Open questions
- **Can a loss ever be taken back?** The brief says that a badge isn't offered once it's reported lost. A badge that's found again stays retired. But a report against the wrong number would waste a card and falsify its history, so an officer can withdraw one, with a reason. The badge then needs a new clearance, and is offered again. So one officer can make a badge ready while it's out: report it lost, withdraw that as a return, and clear it. The alternatives are to retire it even then, or to need a second person.
- **What if a late correction shows that a badge went out before it was cleared?** Refusing it would leave the wrong person on record. So it's saved, and the loan is flagged for the officer. A new loan that's *still out* is never accepted for an uncleared badge: get the card back, and add it as a missed loan. Until then the desk doesn't know that it's out, and offers it once it's cleared. The alternative is to accept that loan, and flag it.
- **What if a loan has both the wrong worker and a mistaken return?** That can't be told from passing an uncleared badge on. So once a loan has ended, it can only be *still out* for the worker who had it then, and from no later than that end, however many corrections it takes. Correct it as a loan that's over, have the badge cleared, and hand it out.
- **Should a correction that changes who has a badge now need an officer?** It's taken to mend a typing mistake, so it's saved and logged, but isn't flagged or put in the officer's queue. So a clerk can pass on an uncleared badge in two ways. One is to give a loan that has never ended a new worker and start, which also drops the first worker's hours from the record. The other is to strike out the latest loan, and undo the return before it. Refusing these would block honest corrections too. The alternative is to list them for an officer to check.
- **Should renaming a worker be logged, or left to supervisors?** Any clerk can do it, and it changes the name in past loans, lookups and the log, with no entry of its own. Only the staff number is fixed.
- **Must two people be involved in passing a badge on?** It takes two roles. But a supervisor can invite a second account of their own as an officer, and a clerk who is made an officer can clear their own returns. Neither is in the log.
- **Can a clearance be backdated?** Not here. It counts from the minute when the officer confirms it.
- **What about a broken card?** The brief has none. Report it lost, with a note.

## Rules that always hold
1. A badge never has two holders at once, at any time in its history.
2. A worker never has two badges at once, at any time in their history.
3. A badge is only offered, and can only be handed out, if nobody has it, it was cleared after its latest return, and it isn't reported lost. A clearance that was saved before the return doesn't count, even in the same minute. Undoing a return or a loss only gives it back to the worker who gave it up.
4. Only a security officer can make a used badge ready. Nothing that a clerk or a supervisor enters, corrects or strikes out does that.
5. Nothing is recorded as happening in the future.
6. Every change to a badge or a loan goes in the log, in the name of whoever made it. Nobody can edit or remove what's in the log.
7. Badges and workers are never removed, so old records can always be read.
8. Someone who is marked as having left gets no badge, even by a correction, a swap or a withdrawn loss, and can't be marked so while they hold one.
9. No loan runs past its badge's loss.

Each person has one role, and nobody sees anything without an invitation. Workers don't sign in.

| | Clerk | Security officer | Supervisor |
|-|-|-|-|
| See the desk, the loans and the workers | yes | yes | yes |
| Report a loss | yes | yes | yes |
| Hand out, take back, correct loans, and keep the list of workers | yes | | yes |
| Confirm or withdraw a clearance, and withdraw a loss | | yes | |
| Look up a holder, and see timelines and the log, with its notes and reasons | | yes | yes |
| Add badges, invite people and give roles | | | yes |

## Other rules
- Times are kept to the minute, and are shown and typed in the device's time zone.
- A loan covers the minute when it began, but not the minute when it ended. A lookup of that last minute also names whoever gave the badge up.
- In lookups, timelines and the list of missed clearances, a clearance counts for the last return before it. Within a minute, that goes by which was saved first.
- A new badge is ready without a clearance.
- A hand-out can be backdated, but not to before the badge's latest clearance.
- A loss ends the holder's loan, so they can be given another badge.
- A report can say that the badge's last holder lost it, and that replaces their return. Withdrawing it doesn't bring back that return's time, so a clerk has to correct the loan.
- A lost badge also waits for the officer to clear it from the doors, and stays lost afterward.
- A correction needs a reason. If it leaves the loan's return at or after the badge's latest clearance, the badge has to be cleared again. So does one whose loan is struck out while it's still out, one that's lost, and each of two whose workers are swapped. Striking out a loan leaves a ready badge ready.
- A loan can't be moved to another badge. Strike it out, and enter the right one.
- An officer can withdraw a clearance until the badge goes out again.
- A missed loan has to be over, and can't be reopened later.
- A worker's staff number is unique, whatever its case, and never changes. Someone who has left can still be named on a loan that's over.
- In a form, Enter only picks a worker if what's typed is their whole staff number, or matches nobody else, even someone who has a badge or has left. Otherwise, choose from the list.
- A search of the loans or the log is refused if it's over 4,000 bytes, with its filter and order.
- Badges are added up to 200 at a time. If one of the numbers is taken, none is added.
