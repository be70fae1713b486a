# Reviews

## 2027-01-08, at 08c62a9
There are three small bugs. I found no way to give a badge two holders or a worker two badges, to get an uncleared or lost badge offered, or to get a wrong last door.

### What I tried
- **The built server:** 7,400 random steps of every kind with loans, losses and clearances, and imports, crowded into a few minutes. For 6,600 of them I compared the last door with the ticket's rule, and the rest were by eight callers on two badges at once. Also a stranger, a clerk on the officer's routes, one file sent four times at once, and a repeated import after `kill -9`.
- **About 60 door files:** byte order marks, line endings, stray and open quotes, a file cut short or pasted twice, odd times, zones and doors, and one byte too many. With 100,000 swipes, an import, a search or a last door took under 0.2 s.
- **The page, in scenes and pictures:** dialogs that are outdated, offline or reloaded, a lost reply, the days when the clocks change, searches, and the longest door on a phone.

### Bugs
Unless it says otherwise, each case here and below starts from `door_center()` in src/helpers.tests, with Cy holding badge 3 since 16:00.

1. **A search of the log misses entries that have the number that was typed.**
   - Input: add Di with the staff number 1042, correct Cy's loan to be hers, and mark that change checked. Search the log for `1042`.
   - Right answer: "Loan corrected" and "Change checked", since both rows show "Di (1042)". A search for `Di` finds both, and so does `S1042` if that's her staff number.
   - It lists only "Loan corrected", so the change looks as if it was never checked.
   - Likewise, report badge 3 lost with the note "Police report 4411". `Police report` finds it, but the note's exact words, `Police report 4411`, give "No results".
2. **A file with an open quote is refused at the wrong line, if a later cell is quoted.**
   - Input:

         badge,time,door
         1,2027-03-01 17:00,"Dock
         1,2027-03-01 17:01,Gate
         1,2027-03-01 17:02,"Hall, east"

   - Right answer: line 2. NOTES.md says that an open quote is refused, and that the first bad row is named by its line. Line 4 is valid.
   - It says "Line 4: That isn't valid CSV: there's text after a cell's closing quote." With 300 good rows between the two it names line 303, and nothing points to the row to mend.
3. **An outdated hand-out isn't refused if the badge is ready by the time of the press.**
   - Input: open badge 1's dialog and pick Ann. Meanwhile, someone else hands it to Bo, takes it back and has it cleared. Press "Hand out badge 1".
   - Right answer: a refusal, and then the badge as it is now. NOTES.md says "If someone else changes a badge or a loan while its dialog is open, the next press is refused", and excepts only imports.
   - The first press hands it out. The badge is safe, and README.md says that such a hand-out is accepted, so it may be NOTES.md that should change.

### For the owner to decide
I saw each of these. They follow the notes or could be meant, but could hurt someone.

1. **Two stray quotes hide the swipes between them, with no warning.** Clear lost badge 2, and import this. It gives 0 added and 1 skipped, badge 1 is still offered, and badge 2 isn't sent back and has "No door on record". It's valid CSV, for one note of four lines, but NOTES.md says that an open quote can't hide rows. Ditto marks (`"`) in two rows do the same. Should a cell with a line break be refused, or pointed out?

       badge,time,door,note
       5001,2027-03-01 17:50,Dock,"tailgated
       2,2027-03-01 18:00,Hall,
       1,2027-03-01 17:55,Hall,
       5002,2027-03-01 17:56,Gate,gap of 2"

2. **A door with an unquoted comma is cut short or lost.** Under `badge,time,door`, one minute's swipes at `Hall, east` and `Hall, west` become one at "Hall". If `door` is the first column, such a row is counted as skipped. Should a row with more cells than the header be refused?
3. **The log can't tell two accounts with one name apart.** A supervisor can invite their own second address as an officer, as README.md says, and can give it the real officer's name. Its clearances then show as "otto", just as his do.
4. **An officer alone can empty an open loan, and make its badge ready.** They report badge 3 lost from 16:00, withdraw that as returned, and clear it. A lookup of 17:00 then says that nobody had it, and there's no row to check. The log, and what the record said before, do show it.
5. **Nobody is asked to check a change to who had a badge earlier.** A clerk can strike out Bo's loan of lost badge 2, which is then "Lost at the desk", or give a returned loan to another worker. Neither is on the list to check, though both are logged.
6. **A clearance that didn't work is easy to miss if the badge goes out before the import.** Hand badge 1 to Ann from 17:00, and then import a swipe of it at 16:00, an hour after its clearance. The swipe is listed on Doors, but Clearing doesn't flag the badge, which may still have its earlier access.
7. **A loss hides that a badge opened a door.** If an import sends badge 4 back and it's then reported lost, Clearing says just "Lost at the desk".
8. **Clerks get no last door,** though they work the Desk. This is the open question in NOTES.md.
9. **On the days when the clocks change, a typed time can be an hour off.** In New York, changing a return from the second 1:45 AM on Nov 1 to 1:50 unticks "After the clocks went back", so it moves 55 minutes earlier. A return at 2:30 AM on Mar 14, which never came, is saved as 3:30 with no word.

## 2027-01-08, second review, at 37e3891
There are two more bugs, and neither gets an unsafe badge offered. The code hasn't changed since the review above, so I looked where that one didn't.

### What I tried
- **Upgrades:** data from four earlier releases (0ae24b2, 997d071, d697b24 and f8d8057), with about 5,000 random steps before and after. Every loan and status came through, the log kept its length, and lookups agreed with the chart. Going back to f8d8057 is refused.
- **The built page in Chromium:** double clicks and taps, rows that move under the pointer, typing in the worker and time fields, odd addresses, Back, a zone that skips midnight, and a role or session that ends while a dialog is open.
- **Accounts:** repeated and disabled invitations, two supervisors who demote each other at once, and changes to ADMIN_EMAIL.
- **Size and storage:** 200 badges, 1,000 workers, 36,000 loans and 360,000 swipes. The slowest screen, the four-week chart, took 2.3 s. A second server on the same data is refused, and a data file that's cut short is refused or loses nothing.
- **Not tried:** Docker, `out/backup` and the `--verify` of a release, which need tools that this copy of Stet lacks. The release itself builds.

### Bugs
Cases start as above, from `door_center()` with Cy holding badge 3 since 16:00, unless they say otherwise.

1. **A mistaken clearance can't be withdrawn once an import has shown it to be mistaken.**
   - Input: import a swipe of badge 1 at 16:00. The officer realizes that they confirmed the wrong row at 15:00, and goes to withdraw that clearance.
   - Right answer: it's withdrawn. NOTES.md says "An officer can withdraw a clearance until the badge goes out again", and badge 1 hasn't gone out. A lookup of 16:00 then says "Nobody, but it hadn't been cleared", and the swipe's finding is "Returned by Ann (A), and not cleared". That's what happens if the withdrawal comes before the import.
   - Clearing has no Withdraw button for it, and the server says "There's no clearance to withdraw." Clearing it again and withdrawing takes back only the newer one. So the timeline keeps "3:00 PM Cleared from the doors", the lookup says just "Nobody", and the swipe is "At the desk". Neither of those two names Ann, whose access it still had.
   - The withdrawal is also refused if badge 1 is reported lost at the desk, with no import.
2. **The Desk's search doesn't find a lost badge by its worker.**
   - Input: type `Bo` in the search, which asks for a "Badge number or worker".
   - Right answer: badge 2, whose card says "Lost by Bo". A worker's name finds their badge if it's out or waiting to be cleared.
   - The Lost tray says "None of these match", as if Bo had lost nothing. His staff number doesn't find it either.

### For the owner to decide
I saw each of these. They could be meant, but could hurt someone.

1. **After a strike-out, Clearing describes a return that was already cleared.** Hand badge 1 to Bo from 17:00, and strike that out. Its row says "Returned by Ann (A), Mar 1, 12:00 PM", so an officer who removed Ann's access at 15:00 may just confirm it, and leave any that Bo was given. Only the separate list to check names Bo.
2. **A missed loan takes a badge that opened a door off the clearing queue, with no flag.** Import a swipe of badge 1 at 16:00, so that it waits. At 18:30, add a missed loan to Bo from 18:30 that's still out. It isn't under "Went out before being cleared" or flagged in its timeline, and its row to check says nothing of the door. Should it count as a missed clearance?
3. **Changes of role aren't in the log.** A supervisor makes Cleo an officer, she clears badge 3, and they make her a clerk again. The log has her taking it back, clearing it and handing it out, and nothing says who allowed that.
4. **A disabled supervisor's invitations still work.** Sue invites a second address as a supervisor, and is then disabled. Its link still sets a password, and gives that role. Accounts lists the invitation, but not who sent it.
5. **"Confirm cleared" takes one press, in a list that moves.** With several badges waiting, point at the fourth row's button while another officer clears the first. A press within 0.6 s of the move is stopped, but one after 0.8 s clears the next badge, which is then offered. The toast does name that badge.
6. **The digits of a staff number find a worker on some screens only.** Hand badge 4 to Di (H-2041), and import a swipe of it. `2041` finds her at the Desk and on Doors, but finds nothing in Loans or the log.
