# Was It Down for Everyone

Call center agents claim the time that a broken system kept them off the phones. When a reviewer closes a day, the app lays its claims together and finds the minutes when enough different agents reported the same system. The reviewer accepts those in one step, and then accepts or returns each remainder. Agents see what became of their own time, and can reply once to a return. A monthly report and a spreadsheet list the time that's excused.

[NOTES.md](NOTES.md) has the rules, and the questions that the brief left open.

## Starting it

    ADMIN_EMAIL=you@example.com ADMIN_PASSWORD=choose-a-password stet run --watch

That needs Node 22.15 or later. Sign in at http://127.0.0.1:8081, list the systems and set the time zone in Settings, and invite agents and reviewers in People. Each gets a mailed link to choose a password, which `stet run` prints. Admins can demote or disable each other.

    stet test --scripts   # runs the tests, some of them in Chromium, and the scripts in test/
    stet prove            # proves the claims
    stet accept           # records the stored types, after they change

## How sure it is

Proved, for any claims (src/support.stet and src/tally.stet):
- Cutting up a day marks a minute as supported exactly when the required number of different agents claim it for the same system. So a supported minute always has a colleague behind it.
- Every claimed minute is in exactly one of that agent's stretches for that system, and no other minute is.
- Adding up an agent's day counts each claimed minute once, and each excused minute once. Gathering the stretches to add up is only tested, and so are the report's sums and the spreadsheet's rows.

Proved for every mutation, including any that's added later (src/rules.stet):
- Only agents hand in claims, and each changes only their own.
- A closed day's claims never change. It stays closed, and keeps its required number and its stretches.
- Only reviewers and admins close a day or accept its supported minutes, and neither is undone.
- A remainder is decided only once its day is closed and any supported minutes are accepted, and never by its own agent. Its history only grows, in the name of whoever acted. The limits on replying and undoing are only tested.
- Only an admin changes the systems and the settings.

Checked on every save, and tested: a claim is for a listed system and for time that has passed, and a day is closed with just the stretches that its claims make.

That agents never see each other's claims is tested, and not proved. The tests play a scene with and without a colleague's claim, and compare every reply that an agent can get. The compiler also checks that only the rules and two functions in src/access.stet can look inside a claim. Reviewers' counts for an open day come from the rows' keys, which aren't private.

Everything else is only tested, including all that the page shows. The tests cover old screens, lost replies, restarts and people acting at once. test/big_outage.py plays 2,000 claims by 200 agents through the built server.

## Finding your way
- src/ is the server. Start with state.stet (the data), rules.stet (how it may change), access.stet (who may see it) and support.stet (which minutes are supported).
- site/src/ is the page, which starts in app.stet. share/ has what both sides use.
- package.stet limits what the server and the page can access.

The page uses Stet's look, data tables, dialogs, menus, toasts, tooltips, combobox and icons. It leaves out two parts that might have fitted. A claim's times are typed, since widgets/range_slider can't easily pick one minute out of 1,440. The remainders are a list and not an extra/data_table, since each has a history and a form under it, and has to keep its place once it's decided. Stet has no part for charts, so the timelines and the calendar are drawn here.

## Putting it online
Stet's pages are experimental, and `stet doc KNOWN.pages` lists their known bugs.

For a hosting service, run `stet release --verify --target x86_64-linux-gnu` and then `stet deploy docker`, which adds a Dockerfile and out/backup. Ship everything in out/, and give it these settings. `stet doc DEPLOY BACKUPS` has the rest.
- HOST=0.0.0.0 serves other machines, and PORT is 8080 by default. HOSTS lists the names that people call it by, separated by commas, such as notes.example.com or a router's nas.lan or nas.fritz.box. The server refuses any other, apart from an address or a local name such as localhost.
- STET_BEHIND_PROXY=https says that a proxy in front of it handles TLS. With no proxy, as on a local network, set it to `none`. Passwords and cookies then travel unencrypted.
- DATA is the folder that it saves in, which has to be on a disk that lasts. After the first start, set DATA_THERE=1, so that it won't start empty if that disk is missing. Back it up with `out/backup --from FOLDER --to NEW_FOLDER`, and never with cp.
- ADMIN_EMAIL and ADMIN_PASSWORD add an admin. Use an address that's yours, since its mail can reset the password. If no admin can sign in, a new address adds another.
- SMTP is the mail relay's HOST:PORT, and SMTP_LOGIN is user:password@HOST if it needs a login. MAIL_FROM is the sender's address, and SITE_URL is where a mail's links lead.
