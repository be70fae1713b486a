# Notes

## Open questions
None.

## Rules that always hold
1. A badge never has two holders at once, at any time in its history.
2. A worker never has two badges at once, at any time in their history.
3. A badge is only offered, and can only be handed out, if nobody has it, it was cleared after its latest return, and it isn't reported lost. A clearance that was saved before the return doesn't count, even in the same minute. Undoing a return or a loss only gives it back to the worker who gave it up. A missed loan says what already happened, so it needs no clearance, but rules 1, 2 and 4 hold for it too.
4. Only a security officer can make a used badge ready. Nothing that a clerk or a supervisor enters, corrects or strikes out does that. So passing a badge on takes two roles, which needn't be two people.
5. Nothing is recorded as happening in the future.
6. Every change to a badge or a loan, every rename, and every officer's check, import and review goes in the log, in the name of whoever made it. Nobody can edit or remove what's in the log.
7. Badges and workers are never removed, so old records can always be read.
8. Someone who is marked as having left gets no badge, even by a missed loan, a correction, a swap or a withdrawn loss, and can't be marked so while they hold one.
9. No loan runs past its badge's loss.
10. Who has a badge now never changes, except by a hand-out, a return, a loss or its withdrawal, without a row on the list to check. Only an officer can take a row off.
11. A swipe is off the list to review only if its finding is the one that an officer last reviewed or, if it was never reviewed, it's with the same worker as when it was imported.
12. No badge is offered if it has a swipe later than its latest clearance, or a swipe and no clearance.
13. An import saves everything or nothing. It makes no badge ready, never undoes a loss or changes its time, and changes no loan, clearance or lookup's answer. A review changes no loan or badge.
14. Swipes are never edited or removed.
15. A badge's last door is only ever a saved swipe of that badge, and no saved swipe of it is later.
16. In a file that's accepted, every line under the header that isn't blank is counted once, as added, repeated or skipped.
17. Withdrawing a clearance never makes a badge ready, changes a loan or undoes a loss.
18. A badge's "Its log" and "Correct a loan" list all of that badge's rows, and no others, whatever is in anyone's name, staff number or note.

Each person has one role, and nobody sees anything without an invitation. Workers don't sign in.

| | Clerk | Security officer | Supervisor |
|-|-|-|-|
| See the desk, the loans and the workers | yes | yes | yes |
| Report a loss | yes | yes | yes |
| Hand out, take back, correct loans, and keep the list of workers | yes | | yes |
| Confirm or withdraw a clearance, withdraw a loss, and mark a change of holder checked | | yes | |
| Import the door log, and review swipes | | yes | |
| Look up a holder, and see timelines, swipes, last doors, the list to check and the log, with its notes and reasons | | yes | yes |
| Add badges, invite people and give roles | | | yes |

## Other rules
- Times are kept to the minute, and are shown and typed in the device's time zone.
- A loan covers the minute when it began, but not the minute when it ended. A lookup of that last minute also names whoever gave the badge up.
- In lookups, timelines and the list of missed clearances, a clearance counts for the last return before it. Within a minute, that goes by which was saved first.
- A new badge is ready without a clearance.
- A clearance can't be backdated. It counts from the minute when the officer confirms it.
- A hand-out can be backdated, but not to before the badge's latest clearance. That refusal points to missed loans.
- A loss ends the holder's loan, so they can be given another badge. A broken card is reported lost.
- A badge that's found again stays retired. But an officer can withdraw a mistaken report, with a reason, and the badge is offered again after a new clearance.
- A report can say that the badge's last holder lost it, and that replaces their return. Withdrawing it as returned brings that return back as it stood. If there was none, or later entries make its time impossible, the loan ends with a return at the loss's time. The form names the time, and no other is saved.
- A lost badge also waits for the officer to clear it from the doors, and stays lost afterward.
- A correction needs a reason. If it leaves the loan's return at or after the badge's latest clearance, the badge has to be cleared again. So does one whose loan is struck out while it's still out, one that's lost, and each of two whose workers are swapped. Striking out a loan leaves a ready badge ready.
- A loan that has ended can only be reopened for the worker who had it then, and from no later than that end. Otherwise strike it out, and add a missed loan.
- A loan can't be moved to another badge. Strike it out, and enter the right one.
- An officer can withdraw a badge's latest standing clearance, whether the badge is ready, waiting or lost, unless it has a loan that's still out or ended after that clearance. Within a minute, that goes by which was saved first. The one before it can then be withdrawn by the same rule. The badge then waits to be cleared.
- Clearing offers each such clearance to officers, with those of waiting badges under "Cleared earlier, and waiting again". The form names the clearance's time.
- A missed loan needs a reason. It can be still out, whether or not the badge was cleared, unless the badge is lost or the worker has left. It can be reopened like any other loan.
- A loan that a correction or a missed loan shows to have begun before its badge was cleared is saved, and flagged as a missed clearance.
- When a correction, a swap, a strike-out or a missed loan changes who has a badge now, even to or from nobody, the Clearing screen lists it for an officer to check. There's a row for each badge in each such change in the whole log, oldest first. It stays, whatever happens to the loan, until it's marked checked, which changes no loan, clearance or status.
- The number beside Clearing counts the badges that wait to be cleared, and the rows to check too for those who may see them. The number beside Doors counts the swipes to review.
- A rename shows in the worker's past loans too. Its entry in the log has their staff number and both names, and a search for either finds it. Saving the same name logs nothing.
- A worker's staff number is unique, whatever its case, and never changes. Someone who has left can still be named on a loan that's over.
- If someone else changes a badge or a loan while its dialog is open, the next press is refused. The dialog then shows it as it is now, and goes on from there. A step that no longer applies goes, and no other opens by itself. The dialog for a clearance or a loan that has gone closes, even if an earlier clearance can now be withdrawn.
- But a hand-out from an outdated dialog is accepted if one from a fresh dialog would be.
- And at the Desk, no import outdates the dialog of a badge that's out or lost, even one that sends it back to be cleared, since only its last door changes there.
- In a form, Enter only picks a worker if what's typed is their whole staff number, or matches nobody else, even someone who has a badge or has left. Otherwise, choose from the list.
- The Desk's search finds a badge by its number, or by the name or staff number of whoever has it, lost it, or last returned it if it's waiting. One that was lost at the desk is found only by its number.
- In the loans, the swipes and the log, a number finds its badge, and is also looked for wherever a word is. It has to match a whole run of digits, so 2041 finds H-2041, and 204 doesn't.
- "Its log" has a badge's checks and reviews, but no renames or imports. There and in "Correct a loan", searching, filtering, sorting, paging and a reload stay within the badge. The heading names the badge. "Show every badge" goes to the whole list, with no search, filter or order, and leaves ticked loans ticked. Loans and Log in the menu list every badge too.
- A search of the loans, the swipes or the log is refused if it's over 4,000 bytes, with its filter and order.
- Records that an earlier release saved aren't repaired.
- Badges are added up to 200 at a time. If one of the numbers is taken, none is added.

### The door log
- README.md has a file's limits. Its header names `badge`, `time` and `door` once each, in any order and case. Other columns, blank lines and spaces around cells are ignored. A line of just `""` or commas isn't blank.
- A row whose badge isn't in stock is skipped, whatever its time and door. 007 is badge 7.
- A time is like `2027-03-01 09:05`, perhaps with seconds, a T for the space, or a Z or an offset. Without Z or an offset it's in the device's zone, and is bad if the clocks showed it twice or never, or the zone is unknown. It's also bad if its minute is in the future, or over 180 days old. A door has 1 to 100 characters, in UTF-8.
- One bad row refuses the file, and the first is named by its line, counting blank ones.
- The same badge, minute and door, in any case, is one swipe, within a file or across files, and keeps the door's first spelling. An import shows and logs how many rows were added, repeated and skipped, even if none was added.
- A swipe's finding is what a lookup of its minute says now: with a worker, returned by a worker and not cleared, lost, or at the desk. But in the minute of a return, a badge that's neither held nor lost is with whoever last returned it.
- A swipe that's with a worker when it's imported has that finding accepted, and any other has none. It's to be reviewed exactly when its finding isn't the one last accepted, going by the kind and the worker alone. Its row also shows its finding when it was last reviewed, or else imported, if that differs.
- Swipes are listed newest first. A search looks at the badge, the door and the workers that a row names.
- A review is of one swipe that's to be reviewed, or all of one badge's, and needs a note. It accepts the findings shown, and no swipe that the form doesn't show. If one has changed, or someone else has reviewed it, the press is refused and the form shows the same swipes as they are now. The next press leaves out any that no longer need a review. One press can send 24 MiB, which is over 50,000 swipes.
- When an import adds a swipe of a ready badge in or after the minute of its latest clearance, or of one that was never cleared, the badge waits to be cleared, and that's logged. The Desk and Clearing say that it opened a door, but not which or when, until it's cleared or has a newer return. They say so again if that clearance is withdrawn, and still do if earlier ones are. A newer return is one after the clearance that the badge had at that import, even if that has been withdrawn. Within a minute, that goes by which was saved first. README.md has one exception.
- The same goes for a lost badge that isn't already waiting. It stays lost, which is all that the Desk says, and Clearing says both that it's lost and that it opened a door. A badge that's reported lost after it was sent back is just listed as lost. Earlier imports aren't gone over again.
- At the Desk, the dialog of a badge that's out or lost has a line with its latest swipe by time, reviewed or not, like "Last door: Dock, Mar 1, 1:59 PM". Within a minute, that's the door that's first in the alphabet, ignoring case and accents. The line is fetched whenever the dialog opens, and follows changes while it's open.
- For a badge that's out, only swipes in or after the minute when its loan began count for that line. For a lost one they all do, and the line ends "(after it was lost)" if that swipe's finding is lost. With none that counts, it says "No door on record".
