# Badge desk

A mail center lends a small stock of numbered door badges to its holiday workers. Clerks record hand-outs, returns and losses, at the time or hours later, and correct their mistakes. A security officer confirms that each returned badge is cleared from the doors, checks each correction that changes who has a badge, and can ask who had any badge at any minute, what the record said before it was corrected, and who changed it. On the Doors screen, the officer imports the door system's log as a CSV file, and reviews each swipe that the record doesn't explain. At the Desk, officers and supervisors see where a badge that's out or lost was last used. [NOTES.md](NOTES.md) has the rules and the roles.

A time that's entered for a loan or a loss, or imported for a swipe, can be at most 180 days before the current minute, which catches a mistyped year. There's no such limit on a lookup, or on a time that a correction leaves unchanged.

A file of swipes can have up to 1,000,000 bytes, and 5,000 rows under its header, counting those that are skipped. A row is one line, so no cell can have a line break. A line that ends inside a quoted cell, or has more cells than the header, even empty ones, refuses the file, whatever its badge. The refusal names that line and says why. A row can be shorter than the header, a quoted cell can have commas, and an unquoted one can have a quote inside it.

A card can go on saying "Opened a door" in one case where it should show a return. That's when a loss in the minute of its clearance is corrected away and back after an import, and then withdrawn as returned. The badge waits to be cleared either way.

    ADMIN_EMAIL=you@example.com ADMIN_PASSWORD=a-long-password stet run --watch

Open http://127.0.0.1:8081, and sign in as that supervisor. Add badges at the Desk, add some Workers, and invite clerks and an officer under Accounts. You need the officer, since a supervisor can't clear a badge. `stet run` prints each invitation instead of mailing it. It needs Node 22.15 or later, and the tests also use Chromium and Python.

## What's proved
`stet prove` shows these, taking the store's library and the server's clock on trust. They say nothing of a call that panics, which saves nothing.

These hold for every mutation, including any that's added later, and are also checked as each change is saved (src/rules.stet).
- A badge never has two holders at once, nor a worker two badges, at any time in the record.
- No loan runs past its badge's loss, or names a badge or a worker that doesn't exist.
- A badge is only handed out if it's ready, and not from before its latest clearance. A correction can then move its start earlier, and a missed loan needs no clearance.
- A loan that has ended can only be reopened for the worker who had it then, and from no later than that end, however many corrections come between.
- Whenever who has a badge now changes, a new entry in its log has just that change. Unless it's a hand-out, a return, a loss or its withdrawal, that entry is one to check. Only an officer can mark it checked.
- After a return, a loss or a withdrawn loss, a badge isn't ready until an officer saves a new clearance, even if the last one was in the same minute. The same goes for a correction that leaves a return at or after the latest clearance.
- Only an officer can clear a badge or take back a loss, and changing or striking out a loan never makes its badge ready. A clearance is dated when it's confirmed, and is never given while the badge is out.
- Someone who is marked as having left gets no badge, and nobody is marked so while they hold one. They can still be named on a loan that's over.
- No loan, loss or clearance is given a time in the future, and no loan ends before it starts.
- No loan or loss is given a new time that's over 180 days old, apart from the return that takes a withdrawn loss's place.
- An officer can't change the list of workers. All that they can change in a loan is its ending, and only to or from a loss. Only a supervisor adds badges.
- Every change to a badge or a loan adds an entry to that badge's log, and every rename adds one for that worker. The log, with its renames, checks, imports and reviews, is only added to, and only under one's own account. It shows that account's name, which two accounts can share.
- Badges and workers are never removed.
- Only an officer adds or reviews a swipe, and that adds to the log. A new swipe is from the last 180 days. None is removed, and nothing in one changes but the finding that was last reviewed.
- When a new swipe of a ready or lost badge is saved, the badge waits for a new clearance, unless it was cleared in a later minute than the swipe.

A new release checks the first two on the rows that it starts with. The rest are about changes, so they don't vouch for what an earlier release saved. And a clerk who adds a missed loan, or corrects or strikes out any loan, is taken at their word. An officer is only asked to check that afterward if it changed who has a badge now.

These are about particular calls. They cover what the server saves and sends, and not what the page shows.
- The desk is sent every badge. One is ready exactly when it isn't lost or waiting for a new clearance, all of its loans were returned, and it has a clearance in or after the minute of each return and swipe.
- The desk is told that a badge is lost exactly when it is. Any other is out exactly when it has an open loan, and comes with that loan's worker and time.
- A lookup of a past or present minute names a holder exactly when a saved loan covers it, and gives that loan's worker and times. Only officers and supervisors get an answer, and they always do.
- A hand-out is accepted exactly when a clerk or a supervisor enters it, the badge is ready, the time is within the last 180 days and isn't before a clearance, and the worker is listed, hasn't left and has had no badge since that time. It's saved as it was entered, to the minute.
- A missed loan that's still out is accepted exactly when a clerk or a supervisor enters it, the time is within the last 180 days, the badge is in stock and isn't lost, the worker is listed and hasn't left, and neither has had a loan since that time. Any missed loan is saved as it was entered, and makes no badge ready.
- Officers and supervisors, and nobody else, get the list to check. It has a row for every entry that's to be checked and hasn't been, with its badge and the holder before and after. Marking a row marks no other, and changes no loan or badge.
- A return that's accepted ends that badge's open loan at the minute that was entered. A correction that's accepted gives its loan the worker and the times that were entered.
- A report that's accepted leaves that badge lost, from the minute that was entered. No report, clearance or withdrawn clearance undoes a loss.
- A clearance that's accepted makes a badge ready if it's back and isn't lost, unless the server's clock has been set back to before one of its returns or swipes.
- A withdrawal that's accepted takes off just that badge's latest clearance, and the badge then waits to be cleared. It's only accepted if each of the badge's loans was over by the minute of that clearance. It makes no badge ready, and changes no loan.
- An import changes no loan, loss or clearance, and makes no badge ready. Its three counts add up to the number of lines that it found under the header. Finding the lines that aren't blank, and which count each goes in, are only tested.
- A badge's last door is always a saved swipe of that badge, and no saved swipe of it is later. It's only marked "after it was lost" if the badge was lost by then.
- Officers and supervisors, and nobody else, get a last door for each badge that's out or lost, and for no other. It's "No door on record" exactly when the badge has no swipe or, if it's out, none since its loan began.
- A swipe is only left off the list to review if an officer has reviewed it, or it was with a worker when it was imported. The record also has to still agree: that worker had the badge or returned it in that minute, or for any other finding, the badge was lost or not as the finding says. Searching and paging that list are only tested.
- A review that's accepted saves the findings that it was sent, for those swipes and no others, and changes no loan or badge.
- Only officers and supervisors can open an entry of the log. That doesn't cover its indexes, which put clearances, returns and imports in order for everyone's cards.
- A page of one badge's loans, or of its log, only has rows with that badge's number, whatever the search, filter or order. That none is missing, and that a row shows what was saved, are only tested.
- A list's search, filter and order are only read if they come to 4,000 bytes or less.

The rules about swipes start from those that were saved. That an import saves every swipe in its file is only tested.

## What's only tested
src/model.tests takes every kind of step with loans, losses, clearances, checks, swipes, reviews and leavers in random mornings, and compares the server with a plain model. That covers the first eight items here.
- That every possible entry other than a hand-out or a missed loan that's still out is accepted, what the other entries save, and that none changes anything else.
- That Clearing lists every badge that waits for a clearance, including a lost one, and that a badge only starts waiting when NOTES.md says so.
- What a lookup says when nobody had the badge, timelines, and which loans are flagged as having gone out uncleared.
- Which time a withdrawn loss brings back.
- Which clearances are offered to be withdrawn, that one in the minute of a loan's end goes by which was saved first, and when a badge says that it opened a door.
- That the list to check has no other rows, and is in order.
- The rest of a swipe's finding, when it's imported and afterward: that no holder is missed, who had returned the badge, and whether it was cleared. Also that the list to review has no other rows and is in order, and the counts for the menu.
- That a last door says "after it was lost" whenever it should.
- Which of one minute's doors is the last door, and that an import doesn't outdate the dialog of a badge that's out or lost.
- Reading a file of swipes, which line a refusal names, and that a refused file saves nothing. Searching the loans, the swipes and the log, and that an outdated review is refused.
- That a badge's "Correct a loan" and "Its log" ask for that badge, and list all of its rows in the usual order.
- The rest of what an entry of the log says, including a rename's names, and what the record said before a correction.
- That no reply tells a clerk what's in the log or in a swipe, or anyone but a supervisor an email address.
- Everything that the page does with what it's sent, and the chart.
- The rest of who may do what, clerks who save together, outdated screens, lost replies, crashes and restarts. test/full_season.py puts 9,000 loans and 110,000 swipes through the built server.

That only a supervisor can set someone else's name is checked on every save, and tested, but isn't proved.

To run it all, use `stet prove --thorough` and `stet test --thorough --scripts`.

## Finding your way
Start with src/state.stet, which has the data, and src/rules.stet. Every change to a loan goes through src/ledger.stet, src/past.stet puts a badge's history in order, src/checks.stet has the officer's list to check, src/findings.stet checks swipes against the record, src/last_door.stet finds where a badge was last used, and src/access.stet says who may do what. The screens are in site/src/, and share/ has what both sides need. After changing a saved type, run `stet accept`. To get a picture of a screen with data in it, in tmp/screenshots:

    echo 'busy_season().officer.open_tab("/lookup").screenshot("lookup")' | stet eval src/main.stet

The page uses Stet's look, data table, dialog, combobox, toasts, tooltips, uploads and icons. It leaves out:
- the uploads' drop zone. An import can't be undone, so a stray drop or paste shouldn't start one.
- zoomable, which would stretch the chart's labels. The chart changes its range of days instead.
- tabs and menus in a badge's dialog. Tabs always have one open, and a form about a loss shouldn't open by itself. There are too few choices to hide in a menu.
- the data table for the clearing queue and the accounts, which are short lists of things to act on.
- the data table's selection, for two loans to swap. When a server does the paging, it only keeps the rows on the current page.

## Putting it online
Stet's pages are experimental, and `stet doc KNOWN.pages` lists their known bugs.

For a hosting service, run `stet release --verify --target x86_64-linux-gnu` and then `stet deploy docker`, which adds a Dockerfile and out/backup. Ship everything in out/, and give it these settings. `stet doc DEPLOY BACKUPS` has the rest.
- HOST=0.0.0.0 serves other machines, and PORT is 8080 by default. HOSTS lists the names that people call it by, separated by commas, such as notes.example.com or a router's nas.lan or nas.fritz.box. The server refuses any other, apart from an address or a local name such as localhost.
- STET_BEHIND_PROXY=https says that a proxy in front of it handles TLS. With no proxy, as on a local network, set it to `none`. Passwords and cookies then travel unencrypted.
- DATA is the folder that it saves in, which has to be on a disk that lasts. After the first start, set DATA_THERE=1, so that it won't start empty if that disk is missing. Back it up with `out/backup --from FOLDER --to NEW_FOLDER`, and never with cp. Do that before an upgrade too, since an earlier release may not open what a later one has saved.
- ADMIN_EMAIL and ADMIN_PASSWORD add a supervisor. Use an address that's yours, since its mail can reset the password. If no supervisor can sign in, a new address adds another. Supervisors can demote or disable each other, and one could invite a second account of their own as an officer.
- SMTP is the mail relay's HOST:PORT, and SMTP_LOGIN is user:password@HOST if it needs a login. MAIL_FROM is the sender's address, and SITE_URL is where a mail's links lead.
