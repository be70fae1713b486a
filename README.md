# Badge desk

A mail center lends a small stock of numbered door badges to its holiday workers. This web app says which badges are safe to hand out again, and who had any badge at any minute, even after late corrections.

Three kinds of people sign in to it:
- **Clerks** record hand-outs, returns and losses, at the time or hours later, and correct their mistakes.
- **Security officers** confirm that each returned badge is cleared from the doors, and check each correction that changes who has a badge. They look up past holders, import the door system's log, and review each swipe that the record doesn't explain.
- **Supervisors** add badges and invite people. They can do a clerk's work and look things up, but can't clear a badge.

[NOTES.md](NOTES.md) has the rules, and all that each role may do.

## Try it
You need Stet, and Node 22.15 or later. Start the app from this folder, where it keeps its records in data/:

    ADMIN_EMAIL=you@example.com ADMIN_PASSWORD=a-long-password stet run

Once it says that it's ready, open http://127.0.0.1:8080, and sign in with that address and password. You're now a supervisor.

1. **Add badges.** At the Desk, press "Add badges", enter 1 and 4 as the first and last numbers, and press "Add to stock".
2. **Add a worker.** Under Workers, add Ann with the staff number A.
3. **Invite an officer.** Under Accounts, invite Otto at otto@example.com as a security officer. `stet run` prints the invitation instead of mailing it. Open its link in a private window, choose a password, and sign in there as Otto.
4. **Hand out a badge.** In your own window, press badge 1 at the Desk and choose Ann. Press "Earlier", set the time back by an hour, and press "Hand out badge 1".
5. **Import a door file.** A swipe can't be in the future or very old, so run this in a second terminal to write a file with the present time:

   ```sh
   now=$(date -u +%Y-%m-%dT%H:%MZ)
   cat > doors.csv <<END
   badge,time,door
   1,$now,Dock
   2,$now,Hall
   99,$now,Dock
   END
   ```

   As Otto, open Doors, press "Import a CSV file" and choose doors.csv. It says "Imported: 2 added, 0 repeated and 1 skipped." Ann's loan explains the first swipe, and there's no badge 99. But badge 2 should have been at the desk, so its swipe is listed to review, and its card now says "Opened a door".
6. **Take the badge back.** In your own window, press badge 1 and then "Take back badge 1". It moves to "Waiting to be cleared", and can't be handed out.
7. **Clear it.** As Otto, open Clearing and press "Confirm cleared" beside badge 1. It's ready again at the Desk.
8. **Look it up.** As Otto, open "Look up", enter badge 1 and a time half an hour ago, and press "Find the holder". The answer is "Ann (A)". "See its timeline" shows the hand-out, the return and the clearance.

## What's proved
`stet prove` shows what follows for every input, taking the store's library and the server's clock on trust. The proofs are about what the server saves and sends, and not what the page shows. They say nothing of a call that panics, which saves nothing.

### The brief's promises
- **A badge never has two holders at once, nor a worker two badges,** at any time in the record, and whatever is backdated or corrected.
- **A badge is only offered again if it was cleared after its latest return, and isn't reported lost.** The desk is told that one is ready exactly when it isn't lost or waiting, all of its loans were returned, and it has a clearance in or after the minute of each return and swipe. Every return or loss makes it wait for a new clearance, even in the minute of the last one, and only an officer can give that. Only a ready badge can be handed out. A missed loan needs no clearance.
- **An officer can look up who held a badge at any past or present minute.** The answer names a holder exactly when a saved loan covers that minute, and gives that loan's worker and times. Officers and supervisors always get an answer, and nobody else does. The badge's timeline is only tested.

### What every change obeys
These hold for every mutation, including any that's added later, and src/rules.stet also checks them as each change is saved.
- **Times.** No loan, loss, clearance or swipe is given a time in the future. No new time for a loan, a loss or a swipe is over 180 days old, apart from the return that takes a withdrawn loss's place. No loan ends before it starts.
- **Loans.** No loan runs past its badge's loss, or names a badge or a worker that doesn't exist, and neither of those is ever removed. A hand-out isn't dated before the latest clearance, though a correction can move it earlier. A loan that has ended is only reopened for the worker who had it then, and from no later than that end. Someone who has left gets no badge, and nobody is marked as having left while they hold one.
- **Clearances.** A clearance is dated when it's confirmed, and is never given while the badge is out. Changing or striking out a loan never makes its badge ready. A badge also has to be cleared again after a withdrawn loss, or a correction that leaves a return at or after its latest clearance. So does a ready or lost one that gets a new swipe, unless it was cleared in a later minute.
- **Roles.** Only an officer takes back a loss, marks a change checked, or adds or reviews a swipe. An officer can't change the list of workers, and can only change a loan's ending, to or from a loss. Only a supervisor adds badges.
- **The log.** Every change to a badge or a loan, every rename, and every new or reviewed swipe adds to the log. The log is only added to, and only under one's own account. Each change of who has a badge now gets its own entry, which is one to check unless it's a hand-out, a return, a loss or its withdrawal. No swipe is removed, and nothing in one changes but the finding that was last reviewed.

A new release checks the rows that it starts with for two holders, two badges, a loan past a loss, and a missing badge or worker. The other rules don't vouch for what an earlier release saved. And a clerk who adds, corrects or strikes out a loan is taken at their word.

### What each call does
- **The desk** is sent every badge. It's told that one is lost exactly when it is. Any other is out exactly when it has an open loan, and comes with that loan's worker and time.
- **A hand-out** is accepted exactly when a clerk or a supervisor enters it, the badge is ready, the time is within the limit and isn't before a clearance, and the worker is listed, hasn't left and has had no badge since then. So is a missed loan that's still out, except that clearances don't count, and its badge need only be in stock, not lost, and have had no loan since then.
- **What's entered is what's saved,** to the minute, for a hand-out, a missed loan, a return, a correction or a report of a loss that's accepted. No missed loan makes a badge ready, and no report, clearance or withdrawn clearance undoes a loss.
- **A clearance** that's accepted makes a badge ready if it's back and isn't lost, unless the server's clock has been set back. A withdrawal takes off just the latest one, and only if each of the badge's loans was over by that minute. The badge then waits, no loan changes, and no badge becomes ready.
- **The list to check** is for officers and supervisors alone. It has a row for every entry that's to be checked and hasn't been, with its badge and the holder before and after. Marking a row marks no other, and changes no loan or badge.
- **An import** changes no loan, loss or clearance, and makes no badge ready. Its three counts add up to the lines that it found under the header. A review saves the findings that it was sent, for just those swipes, and changes no loan or badge. A swipe is only left off the list to review if the saved loans and losses still bear out the finding that was reviewed, or else the worker that it was imported with. That doesn't cover who had returned the badge, or whether it had been cleared.
- **A last door** is given to officers and supervisors alone, for just the badges that are out or lost. It's a saved swipe of that badge, none is later, and it's only marked "after it was lost" if the badge was lost by then. There's none exactly when the badge has no swipe or, if it's out, none since its loan began.
- **The log's entries** can only be opened by officers and supervisors. That doesn't cover its indexes, which everyone's cards use. A page of one badge's loans or entries has no other badge's rows, and a list's search, filter and order are only read if they come to 4,000 bytes or less.

## What's only tested
- **The rest of the record's rules.** src/model.tests takes every kind of step with loans, losses, clearances, checks, swipes, reviews and leavers in random mornings, and compares the server with a plain model. That covers which other entries are accepted and what they save, when a badge starts waiting or says that it opened a door, and which clearances can be withdrawn. It also covers timelines, missed clearances, what a lookup says when nobody had the badge, the rest of a swipe's finding and of a last door, and that the lists to check and to review have no other rows and are in order.
- **Door files.** The proofs about swipes start from those that were saved. So it's only tested that a file is read correctly, that every swipe in it is saved and each line goes in the right count, and that a refused file names its line and saves nothing.
- **Lists and the log.** Tests cover searching and paging, that a badge's own lists miss no row, which of one minute's doors is the last door, what each entry of the log says, and what the record said before a correction.
- **Privacy and the rest of the roles.** Tests check that no reply tells a clerk what's in the log or in a swipe, or anyone but a supervisor an email address. That only a supervisor can set someone else's name is also checked on every save.
- **The page, and things that go wrong.** Tests cover the screens, the chart, the example above, clerks who save together, outdated dialogs, lost replies, crashes and restarts. test/full_season.py puts 9,000 loans and 110,000 swipes through the built server.

To run it all, use `stet prove --thorough` and `stet test --thorough --scripts`. The tests also need Chromium and Python.

## Limits
A time that's entered for a loan or a loss, or imported for a swipe, can be at most 180 days before the current minute, which catches a mistyped year. There's no such limit on a lookup, or on a time that a correction leaves unchanged.

A file of swipes can have up to 1,000,000 bytes, and 5,000 rows under its header, counting those that are skipped. A row is one line, so no cell can have a line break. A line that ends inside a quoted cell, or has more cells than the header, even empty ones, refuses the file, whatever its badge. The refusal names that line and says why. A row can be shorter than the header, a quoted cell can have commas, and an unquoted one can have a quote inside it.

### Known limits
The owner has accepted each of these.

On the Desk and Clearing:
- A card can go on saying "Opened a door" where it should show a return, if a loss in the minute of its clearance is corrected away and back after an import, and then withdrawn as returned. The badge waits to be cleared either way.
- If a badge goes out again before an import shows that it opened a door after its clearance, the swipe is listed on Doors, but Clearing doesn't flag the badge, which may still have its earlier access.
- A missed loan that's still out takes a badge that opened a door off the clearing queue, and isn't flagged as a missed clearance for that.
- After a loan is struck out, Clearing describes the return before it, which may already have been cleared, and only the list to check names the worker whose loan was struck out.
- "Confirm cleared" takes one press, so if the list moves under the pointer, a press about a second later can clear the next badge, which the toast then names.

In the record:
- Nobody is asked to check a change to who had a badge earlier, such as giving a returned loan to another worker, though it's logged.
- An officer alone can empty an open loan and make its badge ready, by reporting it lost from the loan's start, withdrawing that as returned and clearing it, and that's logged but gets no row to check.
- On the days when the clocks change, a typed time can be an hour off, since editing a time in the repeated hour unticks "After the clocks went back", and a time in the skipped hour is saved as an hour later with no warning.

In accounts:
- The log can't tell two accounts with one name apart, so a supervisor could invite a second account of their own under the real officer's name.
- Changes of role aren't in the log, so nothing says who made a clerk an officer for a while.
- A disabled supervisor's invitations still work, and Accounts doesn't say who sent one.

## Finding your way
Start with src/state.stet, which has the data, and src/rules.stet, which lists the rules. src/access.stet says who may do what. Every change to a loan goes through src/ledger.stet, and src/past.stet puts a badge's history in order. src/checks.stet has the officer's list to check, src/findings.stet checks swipes against the record, src/opened_door.stet says when a badge is sent back to be cleared, and src/last_door.stet finds where one was last used. The screens are in site/src/, and share/ has what both sides need. All of the .tests files are in src/, and [AGENTS.md](AGENTS.md) has the habits to keep.

While you edit, `stet run --watch` serves the page at http://127.0.0.1:8081. An invitation's link still says 8080, where the page is then blank, so change its port. After changing a saved type, run `stet accept`. To get a picture of a screen with data in it, in tmp/screenshots:

    echo 'busy_season().officer.open_tab("/lookup").screenshot("lookup")' | stet eval src/main.stet

The page uses Stet's look, data table, dialog, combobox, toasts, tooltips, uploads and icons. It leaves out:
- the uploads' drop zone. An import can't be undone, so a stray drop or paste shouldn't start one.
- zoomable, which would stretch the chart's labels. The chart changes its range of days instead.
- tabs and menus in a badge's dialog. Tabs always have one open, and a form about a loss shouldn't open by itself. There are too few choices to hide in a menu.
- the data table for the clearing queue and the accounts, which are short lists of things to act on.
- the data table's selection, for two loans to swap. When a server does the paging, it only keeps the rows on the current page.

## Putting it online
Stet's pages are experimental, and `stet doc KNOWN.pages` lists their known bugs.

For a hosting service, run `stet release --verify --target x86_64-linux-gnu` and then `stet deploy docker`, which adds a Dockerfile and out/backup. Ship everything in out/, and give it these settings. `stet doc DEPLOY BACKUPS` has the rest.
- HOST=0.0.0.0 serves other machines, and PORT is 8080 by default. HOSTS lists the names that people call it by, separated by commas, such as notes.example.com or a router's nas.lan or nas.fritz.box. The server refuses any other, apart from an address or a local name such as localhost.
- STET_BEHIND_PROXY=https says that a proxy in front of it handles TLS. With no proxy, as on a local network, set it to `none`. Passwords and cookies then travel unencrypted.
- DATA is the folder that it saves in, which has to be on a disk that lasts. After the first start, set DATA_THERE=1, so that it won't start empty if that disk is missing. Back it up with `out/backup --from FOLDER --to NEW_FOLDER`, and never with cp. Do that before an upgrade too, since an earlier release may not open what a later one has saved.
- ADMIN_EMAIL and ADMIN_PASSWORD add a supervisor. Use an address that's yours, since its mail can reset the password. If no supervisor can sign in, a new address adds another. Supervisors can demote or disable each other, and one could invite a second account of their own as an officer.
- SMTP is the mail relay's HOST:PORT, and SMTP_LOGIN is user:password@HOST if it needs a login. MAIL_FROM is the sender's address, and SITE_URL is where a mail's links lead.
