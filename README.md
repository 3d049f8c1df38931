# Was It Down for Everyone

Call center agents claim the time that a broken system kept them off the phones. When a reviewer closes a day, the app lays its claims together and finds the minutes when enough different agents reported the same system. The reviewer can set aside a claim that they don't believe, which takes it out of the evidence. They accept the supported minutes in one step, and then accept or return each remainder. Agents see what became of their own time, and can reply once to a return. A monthly report and a spreadsheet list the time that's excused, and the spreadsheet says which system it was lost to. A minute that was accepted for two systems is listed once, under one of them, and a supported minute is always under a system that colleagues backed.

[NOTES.md](NOTES.md) has the rules.

Nobody can accept their own time, but the app knows accounts and not people. An admin could invite a second account of their own and accept from it, and any reviewer could invite themselves as an agent. The app can't know that.

A sign-in ends after 30 minutes with no request from its browser, and in any case 12 hours after it began. That's for every role. Quitting the browser doesn't end it sooner, so at a shared desk, sign out before you leave.

Accepting a day's supported minutes is final, and so is "Go on to the remainders". After that, no claim of that day can be set aside or restored, even if a call log turns up later. A claim that was set aside by mistake can still have its remainder accepted, as can the colleagues who lost its backing, but it stays set aside and is counted in the report. An agent reads the reason for their own claim as it was typed, so it shouldn't name a colleague.

## Starting it

    ADMIN_EMAIL=you@example.com ADMIN_PASSWORD=choose-a-password stet run --watch

That needs Node 22.15 or later. Sign in at http://127.0.0.1:8081, list the systems and set the time zone in Settings, and invite agents and reviewers in People. Each gets a mailed link to choose a password, which `stet run` prints. Admins can demote or disable each other.

    stet test --scripts   # runs the tests, some of them in Chromium, and the scripts in test/
    stet prove            # proves the claims
    stet accept           # records the stored types, after they change

## How sure it is

The proofs take the store's and the server library's word for what they do, and say nothing of a call that panics.

Closing a day cuts up each agent's claims for a system into *stretches*. A stretch is unbroken, and is either all supported or else a remainder. A claim *stands* unless it's set aside.

**Supported minutes and totals** are proved for any claims (src/support.stet and src/tally.stet):
- Cutting up a day marks an agent's minute as supported exactly when the required number of different agents, that one included, claim it for the same system in claims that stand. So a supported minute always has another account behind it. That each account is a different person is up to whoever invites them.
- The supported minutes are those that there would be if the set-aside claims had never been handed in. Setting a claim aside gains nobody a supported minute, and costs nobody one on another system.
- Every claimed minute, set aside or not, is in exactly one of that agent's stretches for that system, and no other minute is.
- No stretch mixes minutes that are in a claim of its agent's that stands with minutes that are only in set-aside ones. Apart from that, no stretch could be longer. A day that an earlier release cut up may still have such a mix.
- Adding up an agent's day counts each claimed minute once, under the best of its outcomes: backed, then accepted by a reviewer, then waiting, then returned. Gathering the stretches to add up is only tested, and so are the report's figures.

**The spreadsheet's rows** are proved for any range of dates (src/excused.stet):
- Every minute that has been accepted is listed once for its agent, and no other minute is.
- Each row's minutes were accepted for that row's system. A supported minute is under a system for which it's supported, whatever remainders are accepted.
- A row runs on until its system's accepted minutes stop, or until one that's supported only for other systems. A minute that was accepted for two systems is under just one, so a system's rows can add up to less than was accepted for it, or even to nothing.
- An agent's rows for a day go by their start.

The rest of the spreadsheet is only tested: picking the month's first and last days, the order of days and agents, which of two systems a row starts with, writing each row's times, minutes, names and address into the file, and getting the same file twice.

**Agents never see each other's claims** (src/privacy.stet). It's proved that what an agent is sent, refusals included, depends on nothing saved but the settings, people's names, the systems, which days are closed, and their own time. That means their own claims, and those of their own stretches that a reviewer has acted on. Once a day's supported minutes are accepted, it also means which of their own claims are set aside, by whom and why.
- Those stretches do show which of their own minutes were supported, so an agent who claims a whole day learns when colleagues were down. One who knows that enough colleagues claimed, and still gets a remainder, can guess that a claim was set aside.
- The proof covers every query that an agent can call today, and handing in, correcting, withdrawing and replying. A new export isn't covered until it's added there. Nor are signing in and passwords, or how long a reply takes.
- Tests also play scenes with and without a colleague's claim, through to that colleague's remainder being accepted, returned or replied to, or their claim being set aside, and compare the replies of every route, even a new one.
- That an agent's open page gives no sign when any of this happens is only tested.
- The compiler checks that only the rules and two functions in src/access.stet can look inside a claim, or the record of its being set aside.

**Every mutation** is proved to keep these rules, including any that's added later (src/rules.stet). They're about changes, so they say nothing of what another release saved. Reading the center's clock in its time zone is only tested.
- Only agents hand in claims, and each changes only their own.
- Nobody claims time that hasn't passed on the center's clock, and no day is closed before it has begun.
- A day is closed with just the stretches that cutting up its claims gives, none of them decided. It waits for its supported minutes to be accepted exactly when it has some.
- A closed day's claims never change. It stays closed, and keeps its required number.
- Only reviewers and admins set a claim aside or restore it, only while its day's supported minutes wait, and never for a system that they claimed that day. Neither is done twice in a row. Each step is added to the claim's record in their own name, and none is changed or removed.
- Each such step cuts up the day's claims afresh, and gives the day a new revision number. Its supported minutes can't change without a new revision, and never change once they're accepted.
- Only reviewers and admins close a day or accept its supported minutes, and neither is undone. Nobody accepts them if any are their own.
- No change excuses a minute for the account that makes it, whatever its role. A day that someone accepted for themselves before this rule stays accepted.
- A remainder is decided only once its day is closed and any supported minutes are accepted, and never by its own agent. Its history only grows, in the name of whoever acted.
- A decision has to be undone before it's changed, and only a decision can be undone. Only its agent replies to a return, once for each remainder, and within seven days.
- Only an admin changes the systems and the settings.

A server that refused everything would keep those rules too. So it's also proved that the server accepts a closed day's supported minutes in one step, from any reviewer or admin who has none among them and names the day's current revision, and that it refuses any other revision. That the page offers the button, and names the revision of the minutes that it shows, is only tested. That other fair requests succeed, and save what was asked, is only tested.

**Namesakes.** Given the list of people, it's proved that an address is picked out for everyone whose name is shared, that it's their own, and that no other is (src/people.stet). Names that only look alike, as when one has a doubled space, don't count as shared. Making that list and putting the addresses on the page are only tested. So is the rule that an agent is never sent another person's address: scenes that differ only in an address, or in who has a namesake, compare the replies of every route.

**Checked on every save,** and tested: a claim is for a listed system, and only staff set someone else's name.

**Everything else is only tested,** including all that the page shows, the question about times typed before midnight, which remainders are marked "Set aside", the limits of 30 days and 50 claims, how long a sign-in lasts, who may invite people and give roles, that only staff can use the staff's routes, and that reviewers can't read an open day's claims. Their counts for such a day come from the rows' keys, which aren't private.

The tests cover old screens, lost replies, restarts and people acting at once. src/model.tests compares generated days with a plain model, and test/big_outage.py plays 25,000 claims by 500 agents through the built server, and sets some aside. test/many_stretches.py does so on a day that's cut into 300,000 stretches. slow/growth.py, which is run by hand, checks that the server's time for a review grows in step with its claims. test/large_review.py reviews days of up to 25,000 claims in Chromium, and limits each step's time and how much is drawn. Such a day opens in about two seconds, and shows a decision in one or two. On the day of 300,000 stretches, each takes about four. [REVIEWS.md](REVIEWS.md) has what reviewers have tried.

The access test prints a note that it had no ids to try for someone who has left, because no query takes one. It checks instead that a disabled admin is refused by every route that needs an account.

## Finding your way
- src/ is the server. Start with state.stet (the data), rules.stet (how it may change), access.stet (who may see it) and support.stet (which minutes are supported).
- site/src/ is the page, which starts in app.stet. share/ has what both sides use.
- package.stet limits what the server and the page can access.

The page uses Stet's look, data tables, pagination, dialogs, menus, toasts, tooltips, combobox and icons. It leaves out two parts that might have fitted. A claim's times are typed, since widgets/range_slider can't easily pick one minute out of 1,440. The remainders are a list and not an extra/data_table, since each has a history and a form under it, and has to keep its place once it's decided. Long lists are in pages, since a loop's `row_height` would drop a row's open form when it's scrolled away. Stet has no part for charts, so the timelines and the calendar are drawn here.

## Putting it online
Stet's pages are experimental, and `stet doc KNOWN.pages` lists their known bugs.

For a hosting service, run `stet release --verify --target x86_64-linux-gnu` and then `stet deploy docker`, which adds a Dockerfile and out/backup. Ship everything in out/, and give it these settings. `stet doc DEPLOY BACKUPS` has the rest.
- HOST=0.0.0.0 serves other machines, and PORT is 8080 by default. HOSTS lists the names that people call it by, separated by commas, such as notes.example.com or a router's nas.lan or nas.fritz.box. The server refuses any other, apart from an address or a local name such as localhost.
- STET_BEHIND_PROXY=https says that a proxy in front of it handles TLS. With no proxy, as on a local network, set it to `none`. Passwords and cookies then travel unencrypted.
- DATA is the folder that it saves in, which has to be on a disk that lasts. After the first start, set DATA_THERE=1, so that it won't start empty if that disk is missing. Back it up with `out/backup --from FOLDER --to NEW_FOLDER`, and never with cp. Back up before you upgrade too, since a release from before claims could be set aside refuses the newer data.
- Leave it memory to spare. The server remembers each account's saves for a day, up to 100,000 of them, so an agent with a script can take up about 200 MB.
- ADMIN_EMAIL and ADMIN_PASSWORD add an admin. Use an address that's yours, since its mail can reset the password. If no admin can sign in, a new address adds another.
- SMTP is the mail relay's HOST:PORT, and SMTP_LOGIN is user:password@HOST if it needs a login. MAIL_FROM is the sender's address, and SITE_URL is where a mail's links lead.
