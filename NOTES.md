# Notes

## Open questions
None.

## Rules that always hold
src/rules.stet says where each of these is kept, by its number.

### Loans
1. A badge never has two holders at once, nor a worker two badges, at any time in the record.
2. No loan runs past its badge's loss.
3. Someone who is marked as having left gets no badge, even by a missed loan, a correction, a swap or a withdrawn loss, and can't be marked so while they hold one.
4. Nothing is recorded as happening in the future.
5. Badges and workers are never removed, so old records can always be read.

### Clearances
6. A badge is only offered, and can only be handed out, if nobody has it, it isn't reported lost, and a security officer has cleared it after its latest return, and in or after the minute of its latest swipe. A clearance that was saved before the return doesn't count, even in the same minute. Nothing that a clerk or a supervisor enters, corrects or strikes out makes a used badge ready, so passing one on takes two roles, which needn't be two people. Undoing a return or a loss only gives the badge back to the worker who gave it up. A missed loan says what already happened, so it needs no clearance, but every other rule holds for it.
7. An import, a review, a check or a withdrawn clearance never makes a badge ready, changes a loan, or undoes or moves a loss. An import also changes no clearance and no lookup's answer, and a review or a check changes no badge at all.

### The log
8. Every change to a badge or a loan, every rename, and every officer's check, import and review goes in the log, in the name of whoever made it. Nobody can edit or remove what's in the log.
9. Who has a badge now never changes, except by a hand-out, a return, a loss or its withdrawal, without a row on the list to check. Only an officer can take a row off.
10. A badge's "Its log" and "Correct a loan" list all of that badge's rows, and no others, whatever is in anyone's name, staff number or note.

### Swipes
11. Swipes are never edited or removed.
12. An import saves everything or nothing. If it's accepted, every line under the header that isn't blank is counted once, as added, repeated or skipped.
13. A swipe is off the list to review only if its finding is the one that an officer last reviewed or, if it was never reviewed, it's with the same worker as when it was imported.
14. A badge's last door is only ever a saved swipe of that badge, and no saved swipe of it is later.

### Roles
15. Each person has one role, and may do just what this table says. Nobody sees anything without an invitation, and workers don't sign in.

| | Clerk | Security officer | Supervisor |
|-|-|-|-|
| See the desk, the loans and the workers | yes | yes | yes |
| Report a loss | yes | yes | yes |
| Hand out, take back, correct loans, and keep the list of workers | yes | | yes |
| Confirm or withdraw a clearance, withdraw a loss, and mark a change of holder checked | | yes | |
| Import the door log, and review swipes | | yes | |
| Look up a holder, and see timelines, swipes, last doors, the list to check and the log, with its notes and reasons | | yes | yes |
| Add badges, invite people and give roles | | | yes |

## Other rules

### Times
- Times are kept to the minute, and are shown and typed in the device's time zone.
- A loan covers the minute when it began, but not the minute when it ended. A lookup of that last minute also names whoever gave the badge up.
- If a clearance and the end of a loan are in the same minute, the one that was saved first came first. In lookups, timelines and the list of missed clearances, a clearance counts for the last return before it.
- A clearance can't be backdated. It counts from the minute when the officer confirms it.
- A hand-out can be backdated, but not to before the badge's latest clearance. That refusal points to missed loans.

### Badges and workers
- Badges are added up to 200 at a time. If one of the numbers is taken, none is added. A new badge is ready without a clearance.
- A worker's staff number is unique, whatever its case, and never changes. Someone who has left can still be named on a loan that's over.
- A rename shows in the worker's past loans too. Its entry in the log has their staff number and both names. Saving the same name logs nothing.

### Losses
- A loss ends the holder's loan, so they can be given another badge. A broken card is reported lost.
- A lost badge also waits for the officer to clear it from the doors. It stays lost afterward, and even if it's found again. But an officer can withdraw a mistaken report, with a reason, and the badge is offered again after a new clearance.
- A report can say that the badge's last holder lost it, and that replaces their return. Withdrawing it as returned brings that return back as it stood. If there was none, or later entries make its time impossible, the loan ends with a return at the loss's time. The form names the time, and no other is saved.

### Corrections
- A correction or a missed loan needs a reason.
- If a correction leaves the loan's return at or after the badge's latest clearance, the badge has to be cleared again. So does one whose loan is struck out while it's still out, one that's lost, and each of two whose workers are swapped. Striking out a loan leaves a ready badge ready.
- A loan can't be moved to another badge. One that has ended can only be reopened for the worker who had it then, and from no later than that end. For anything else, strike it out and enter the right one.
- A missed loan can be still out, whether or not the badge was cleared, unless the badge is lost or the worker has left.
- A loan that a correction or a missed loan shows to have begun before its badge was cleared is saved, and flagged as a missed clearance.

### Clearing
- An officer can withdraw a badge's latest standing clearance, whether the badge is ready, waiting or lost, unless it has a loan that's still out or ended after that clearance. The badge then waits to be cleared, and the clearance before can be withdrawn by the same rule. Clearing offers each such clearance to officers, with those of waiting badges under "Cleared earlier, and waiting again". The form names the clearance's time.
- The list to check, on Clearing, has a row for each badge in each correction, swap, strike-out or missed loan in the whole log that changed who had it at the time, even to or from nobody. It's oldest first. A row stays until it's marked checked, whatever happens to the loan.
- The number beside Clearing counts the badges that wait to be cleared, and the rows to check too for those who may see them. The number beside Doors counts the swipes to review.

### Outdated dialogs
- If someone else changes a badge, a loan or a swipe's finding, or reviews that swipe, while its dialog is open, the next press is refused. The dialog then shows the same records as they are now, and goes on from there. A step that no longer applies goes, and no other opens by itself. The next review leaves out the swipes that no longer need one. The dialog for a clearance or a loan that has gone closes, even if an earlier clearance can now be withdrawn. There are two exceptions, both at the Desk: a hand-out is accepted if one from a fresh dialog would be, and no import outdates the dialog of a badge that's out or lost, even one that sends it back to be cleared.

### Searches
- The Desk's search finds a badge by its number, or by the name or staff number of whoever has it, lost it, or last returned it if it's waiting. One that was lost at the desk is found only by its number.
- In the loans, the swipes and the log, a number finds its badge, and is also looked for wherever a word is. It has to match a whole run of digits, so 2041 finds H-2041, and 204 doesn't. A swipe is found by its badge, its door and the workers that its row names, and a rename by either name. A search is refused if it's over 4,000 bytes, with its filter and order.
- In "Its log" and "Correct a loan", searching, filtering, sorting, paging and a reload stay within the badge, which the heading names. "Its log" has the badge's checks and reviews, but no renames or imports. "Show every badge" goes to the whole list, with no search, filter or order, and leaves ticked loans ticked.
- In a form, Enter only picks a worker if what's typed is their whole staff number, or matches nobody else, even someone who has a badge or has left. Otherwise, choose from the list.

### Door files
- README.md has a file's limits. Its header names `badge`, `time` and `door` once each, in any order and case. Other columns, blank lines and spaces around cells are ignored. A line of just `""` or commas isn't blank.
- A row whose badge isn't in stock is skipped, whatever its time and door. 007 is badge 7.
- A time is like `2027-03-01 09:05`, perhaps with seconds, a T for the space, or a Z or an offset. Without Z or an offset it's in the device's zone, and is bad if the clocks showed it twice or never, or the zone is unknown. A door has 1 to 100 characters, in UTF-8.
- One bad row refuses the file, and the first is named by its line, counting blank ones.
- The same badge, minute and door, in any case, is one swipe, within a file or across files, and keeps the door's first spelling. An import shows and logs its three counts, even if no row was added.

### Findings and reviews
- A swipe's finding is what a lookup of its minute says now: with a worker, returned by a worker and not cleared, lost, or at the desk. But in the minute of a return, a badge that's neither held nor lost is with whoever last returned it.
- A swipe that's with a worker when it's imported has that finding accepted, and any other has none. It's to be reviewed exactly when its finding isn't the one last accepted, going by the kind and the worker alone.
- Swipes are listed newest first. A row also shows its finding when it was last reviewed, or else imported, if that differs.
- A review is of one swipe that's to be reviewed, or all of one badge's, and needs a note. It accepts the findings shown, and no swipe that the form doesn't show. One press can send 24 MiB, which is over 50,000 swipes.

### "Opened a door"
- An import sends a badge back to be cleared, and logs that, if the badge is ready, or is lost and isn't already waiting, and it gets a new swipe with no clearance in a later minute.
- The Desk and Clearing then say that it opened a door, but not which or when, until it's cleared or has a newer return. They say so again if that clearance is withdrawn, and still do if earlier ones are. A newer return is one after the clearance that the badge had at that import, even if that has been withdrawn. README.md has one exception, among its known limits.
- A lost badge stays lost, which is all that the Desk says, and Clearing says both that it's lost and that it opened a door. A badge that's reported lost after it was sent back is just listed as lost.

### The last door
- At the Desk, the dialog of a badge that's out or lost has a line with its latest swipe by time, reviewed or not, like "Last door: Dock, Mar 1, 1:59 PM". Within a minute, that's the door that's first in the alphabet, ignoring case and accents. The line is fetched whenever the dialog opens, and follows changes while it's open.
- For a badge that's out, only swipes in or after the minute when its loan began count for that line. For a lost one they all do, and the line ends "(after it was lost)" if that swipe's finding is lost. With none that counts, it says "No door on record".
