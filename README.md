# Badge desk

A mail center lends a small stock of numbered door badges to its holiday workers. Clerks record hand-outs, returns and losses, at the time or hours later, and correct their mistakes. A security officer confirms that each returned badge is cleared from the doors, and can ask who had any badge at any minute, what the record said before it was corrected, and who changed it. [NOTES.md](NOTES.md) has the rules, the roles and the open questions.

    ADMIN_EMAIL=you@example.com ADMIN_PASSWORD=a-long-password stet run --watch

Open http://127.0.0.1:8081, and sign in as that supervisor. Add badges at the Desk, add some Workers, and invite clerks and an officer under Accounts. You need the officer, since a supervisor can't clear a badge. `stet run` prints each invitation instead of mailing it. It needs Node 22.15 or later, and the tests also use Chromium and Python.

## What's proved
`stet prove` shows these, taking the store's library on trust. The first six hold for every mutation, and are also checked as each change is saved.
- A badge never has two holders at once, nor a worker two badges, at any time in the record.
- A badge is only handed out if it's ready. Undoing a return doesn't count as handing it out.
- Only an officer can clear a badge or take back a loss, and changing or striking out a loan never makes its badge ready.
- No loan is saved with a time in the future, or with its end before its start.
- The log is only added to, and only in one's own name.
- Badges and workers are never removed.
- A badge is only ready if it isn't lost, and each of its loans was returned and has a clearance in that minute or later.
- The search behind a lookup finds the saved loan that covers that time, and finds none only if there is none.
- Only officers and supervisors can open an entry of the log.

## What's only tested
- That every change to a badge or a loan gets an entry in the log. That's checked on every save too. What the entry says is only tested.
- That a possible entry is accepted and saved as it was typed, and that nothing runs past a loss. src/model.tests compares random mornings with a plain model.
- That a return needs a new clearance even if the last one was in the same minute.
- Everything on the screens: the trays, the wording of an answer, what the record said before, timelines, the chart and missed clearances.
- The rest of who may do what, clerks who save together, outdated screens, lost replies, crashes and restarts. test/full_season.py puts 9,000 loans through the built server.

To run it all, use `stet prove --thorough` and `stet test --thorough --scripts`.

## Finding your way
Start with src/state.stet, which has the data, and src/rules.stet. Every change to a loan goes through src/ledger.stet, and src/access.stet says who may do what. The screens are in site/src/, and share/ has what both sides need. After changing a saved type, run `stet accept`. To get a picture of a screen with data in it, in tmp/screenshots:

    echo 'busy_season().officer.open_tab("/lookup").screenshot("lookup")' | stet eval src/main.stet

The page uses Stet's look, data table, dialog, combobox, toasts, tooltips and icons. It leaves out:
- zoomable, which would stretch the chart's labels. The chart changes its range of days instead.
- tabs and menus in a badge's dialog. Tabs always have one open, and a form about a loss shouldn't open by itself. There are too few choices to hide in a menu.
- the data table for the clearing queue and the accounts, which are short lists of things to act on.

## Putting it online
Stet's pages are experimental, and `stet doc KNOWN.pages` lists their known bugs.

For a hosting service, run `stet release --verify --target x86_64-linux-gnu` and then `stet deploy docker`, which adds a Dockerfile and out/backup. Ship everything in out/, and give it these settings. `stet doc DEPLOY BACKUPS` has the rest.
- HOST=0.0.0.0 serves other machines, and PORT is 8080 by default. HOSTS lists the names that people call it by, separated by commas, such as notes.example.com or a router's nas.lan or nas.fritz.box. The server refuses any other, apart from an address or a local name such as localhost.
- STET_BEHIND_PROXY=https says that a proxy in front of it handles TLS. With no proxy, as on a local network, set it to `none`. Passwords and cookies then travel unencrypted.
- DATA is the folder that it saves in, which has to be on a disk that lasts. After the first start, set DATA_THERE=1, so that it won't start empty if that disk is missing. Back it up with `out/backup --from FOLDER --to NEW_FOLDER`, and never with cp.
- ADMIN_EMAIL and ADMIN_PASSWORD add a supervisor. Use an address that's yours, since its mail can reset the password. If no supervisor can sign in, a new address adds another. Supervisors can demote or disable each other, and one could invite a second account of their own as an officer.
- SMTP is the mail relay's HOST:PORT, and SMTP_LOGIN is user:password@HOST if it needs a login. MAIL_FROM is the sender's address, and SITE_URL is where a mail's links lead.
