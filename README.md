# Was It Down for Everyone

Call center agents use this web app to claim the time that a broken system kept them off the phones, so that it won't count against them. Overlapping claims from colleagues back each other up, and agents never see each other's claims.

A reviewer closes each day, and the app finds the minutes that enough different agents claimed for the same system. Those minutes are *supported*, and the rest are *remainders*. The reviewer may *set aside* any claim that they don't believe, so that it backs nobody. They accept the supported minutes in one step, and then accept or return each remainder, or undo a decision. Agents see what became of their own time, and can reply once to a return. Accepted time is *excused*, and is listed in a monthly report and a spreadsheet.

[NOTES.md](NOTES.md) has the detailed rules.

## Trying it

You need Stet, and Node 22.15 or later. Start the server in this folder:

    ADMIN_EMAIL=you@example.com ADMIN_PASSWORD=choose-a-password stet run --watch

1. Open http://127.0.0.1:8081, and sign in with that address and password. You're the admin, who can review too.
2. In **Settings**, choose your time zone and press **Save settings**. Then add a system called Phones. Leave the number of agents that are needed at 3.
3. In **People**, press **Invite someone**, and invite Ana at ana@example.com. Do the same for Ben at ben@example.com and Cy at cy@example.com. No mail is sent here, so the server prints each invitation with its link.
4. Open Ana's link, set a password, press **Sign in with it**, and sign in as her. Press **Day before**, choose Phones, enter 09:00 and 09:30, and press **Hand in claim**.
5. Do the same as Ben, and then as Cy, but have Cy's claim run from 09:00 until 09:45.
6. Sign out, and sign in as the admin again. Open yesterday from **Days to review**, press **Close the day**, and confirm with **Close it**.
7. The three agents agree on 09:00–09:30, so the review says that 1 h 30 min is supported. Press **Accept all supported minutes**. Cy's last 15 minutes are a remainder, so press **Accept** beside that too.
8. In **Report**, press **Download excused time**. If today is the first of a month, go to the previous month first.

The spreadsheet has these rows, with yesterday's date in place of this one:

    Date,Agent,Email,From,Until,Minutes,System
    "2027-02-28","Ana","ana@example.com","09:00","09:30","30","Phones"
    "2027-02-28","Ben","ben@example.com","09:00","09:30","30","Phones"
    "2027-02-28","Cy","cy@example.com","09:00","09:45","45","Phones"

## Putting it online

Stet's pages are experimental, and `stet doc KNOWN.pages` lists their known bugs.

For a hosting service, run `stet release --verify --target x86_64-linux-gnu` and then `stet deploy docker`, which adds a Dockerfile and out/backup. Ship everything in out/, and give it these settings. `stet doc DEPLOY BACKUPS` has the rest.
- HOST=0.0.0.0 serves other machines, and PORT is 8080 by default. HOSTS lists the names that people call it by, separated by commas, such as notes.example.com or a router's nas.lan or nas.fritz.box. The server refuses any other, apart from an address or a local name such as localhost.
- STET_BEHIND_PROXY=https says that a proxy in front of it handles TLS. With no proxy, as on a local network, set it to `none`. Passwords and cookies then travel unencrypted.
- DATA is the folder that it saves in, which has to be on a disk that lasts. After the first start, set DATA_THERE=1, so that it won't start empty if that disk is missing. Back it up with `out/backup --from FOLDER --to NEW_FOLDER`, and never with cp. Back up before you upgrade too, since a release from before claims could be set aside refuses the newer data.
- Leave it memory to spare. The server remembers each account's saves for a day, up to 100,000 of them, so an agent with a script can take up about 200 MB.
- ADMIN_EMAIL and ADMIN_PASSWORD add an admin. Use an address that's yours, since its mail can reset the password. If no admin can sign in, a new address adds another.
- SMTP is the mail relay's HOST:PORT, and SMTP_LOGIN is user:password@HOST if it needs a login. MAIL_FROM is the sender's address, and SITE_URL is where a mail's links lead.

## Limits that an admin should know

### Setting up
- Set the time zone first, since changing it can leave claims for time that hasn't come. Every day and time is on that clock, which is UTC until you set it.
- A minute takes three agents until you change that number, and it can never take fewer than two.
- Names that differ by a doubled space are different, though they look alike. So claims for two such systems don't back each other, and two such people aren't shown as sharing a name.

### People
- People join by invitation only, and only the server's log says that an invitation couldn't be delivered.
- Nobody can accept their own time, but the app knows accounts and not people. An admin could invite a second account of their own and accept from it, and a reviewer could invite themselves as an agent. Admins can demote or disable each other.
- In every role, a sign-in ends after 30 minutes with no request from its browser, and in any case after 12 hours. Quitting the browser doesn't end it, so people who share a desk should sign out.
- Agents see which of their own minutes were supported, once those are accepted, but never who else claimed or how many did. So one who claims a whole day learns when colleagues were down, and one who knows that enough colleagues claimed can guess from a remainder that a claim was set aside.
- An agent reads who returned their time or set their claim aside, and the reason as it was typed. So a reason shouldn't name a colleague.

### Claims and reviews
- An agent can claim for today and the 30 days before it, up to 50 times for each day.
- Closing a day is final. Today can be closed after a warning, and a fault later that day can then never be claimed.
- Accepting a day's supported minutes is final too, as is "Go on to the remainders". No claim of that day can then be set aside or restored. If one was set aside by mistake, the remainders that it left can still be accepted, but the report still counts it as set aside.
- A minute that was accepted for two systems is in the spreadsheet once. So a system's rows can add up to less than was accepted for it, or even to nothing.
- The review of a day with 25,000 claims opens in about two seconds, and shows a decision in one or two. If the claims are cut into 300,000 pieces, each takes about four.

## What is proved, and what is only tested

Stet's prover shows that these hold for every input. It takes the store's and the server library's word for what they do, and says nothing about a call that panics.

- **The right minutes are supported** (src/support.stet). An agent's minute is supported exactly when enough different agents, that one included, claim it for the same system in claims that aren't set aside. Setting a claim aside gains nobody a supported minute, and costs nobody one on another system. Every other claimed minute is in exactly one remainder, which is cut only where its minutes stop or where set-aside minutes meet others.
- **No minute is counted twice** (src/tally.stet). An agent's totals have each minute once, under the best of its outcomes. Gathering the time to add up is only tested, and so are the report's figures.
- **The spreadsheet's rows have every accepted minute once, and no other** (src/excused.stet). Each minute is under a system that it was accepted for, and a supported minute is under one that colleagues backed. Picking the month's days, ordering the days and agents, choosing between two systems that could both start a row, and writing the file are only tested.
- **Agents never see each other's claims** (src/privacy.stet). What an agent is sent, refusals included, depends only on the settings, people's names, the systems, which days are closed, their own claims, and what reviewers have made of those. That covers today's queries, and handing in, correcting, withdrawing and replying. It doesn't cover signing in, passwords or how long a reply takes. That an open page gives no sign of a colleague's claim is only tested.
- **Every change to the data keeps these rules** (src/rules.stet). They say nothing about data that an earlier release saved, and reading the center's clock in its time zone is only tested.
  - Only agents hand in claims, each changes only their own, and nobody claims time that hasn't passed.
  - Only reviewers and admins close a day, and not before it begins. It stays closed, its claims never change, and its supported minutes and remainders are just those that its claims give.
  - Only they set a claim aside or restore it, only while the supported minutes wait, and never for a system that they claimed that day.
  - Only they accept supported minutes, which then never change. Only they decide remainders, and not while supported minutes wait. No change excuses a minute for the account that makes it.
  - Every decision, reply, setting aside and restoring stays on record in the name of whoever acted. Only its own agent replies to a return, once and within seven days.
  - Only an admin changes the systems and the settings.
- **A reviewer can accept a closed day's supported minutes** (src/days.stet). The server takes that request exactly when none of the minutes is their own, and no claim has been set aside or restored since the version of the day that they name. That the page names the version that it shows, and that other fair requests succeed, is only tested.
- **People who share a name are told apart** (src/people.stet). Given the list of people, exactly those who share a name have their own address picked out. Making that list, showing the addresses to staff and keeping them from agents are only tested.

Every save also checks that a claim is for a listed system, and that only staff set someone else's name.

Everything else is only tested. That includes all that the page shows, the question about times typed before midnight, the limits of 30 days and 50 claims, how long a sign-in lasts, who may invite people and give roles, that only staff can use the staff's routes, and that reviewers can't read an open day's claims. The tests cover old screens, lost replies, restarts and people acting at once. src/model.tests compares generated days with a plain model, src/readme.tests follows the example above, and the scripts in test/ play days of 25,000 claims through the built server and Chromium.

## Working on it

    stet test --scripts   # runs the tests, some of them in Chromium, and the scripts in test/
    stet prove            # proves the claims
    stet accept           # records the stored types, after they change

The server is in src/, where state.stet has the data, rules.stet says how it may change, access.stet says who may see it, and days.stet follows a day through its review. The page is in site/src/ and starts in app.stet, and share/ has what both sides use. package.stet limits what each can access. [AGENTS.md](AGENTS.md) says what to keep in mind when you change them.

The page uses Stet's look, data tables, pagination, dialogs, menus, toasts, tooltips, combobox and icons. It leaves out two parts that might have fitted. A claim's times are typed, since widgets/range_slider can't easily pick one minute out of 1,440. The remainders are a list and not an extra/data_table, since each has a history and a form under it, and has to keep its place once it's decided. Long lists are in pages, since a loop's `row_height` would drop a row's open form when it's scrolled away. Stet has no part for charts, so the timelines and the calendar are drawn here.
