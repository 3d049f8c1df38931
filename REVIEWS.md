# Reviews

Each review describes the commit that it names. Both bugs below have since been fixed, and the
questions about two systems, shared desks and set-aside remainders are settled in NOTES.md. The owner
wants no change for the other questions.

## 2027-01-09, at 844246f

Two bugs, both in the page. I found no wrong total, lost claim or leak in the server.

### Bugs

**1. A large day's review freezes the browser for minutes.**
- Input: 500 agents each hand in 20 claims for one day. Each is for one of 40 systems, starts at a
  random minute from 07:00 to 21:40, and lasts 1 to 20 minutes. Eight agents are required. A reviewer
  closes the day, and opens /review/DATE from the built server in headless Chromium.
- Right answer: the review appears in a few seconds. AGENTS.md says that a day can have tens of
  thousands of claims, and README.md said that a review takes time in step with its claims. This is
  the only screen on which a day's minutes can be accepted.
- What it did: the tab was frozen for a minute. With half the claims and systems it took 13 s, both
  before and after the supported minutes were accepted. The server answered each of the screen's large
  queries in under 0.6 s, even on the last of these days, which were all drawn in much the same way.

| Claims | Remainders | Until the review appears |
|-|-|-|
| 1,000 | 1,052 | 0.8 s |
| 5,000 | 5,319 | 13 s |
| 10,000, as above | 10,551 | 60 s |
| 25,000 of up to 90 minutes, on 60 systems, with 25 required | 42,624 | Still frozen after 21 minutes, when I stopped it |

**2. Last night's times can be handed in for the wrong day, with no question.**
- Input: on March 1, an agent at /claims chooses Phones and types 08:00 and 08:30, without handing
  it in. At 09:00 on March 2 the tab asks "Which day is it for?" and the button is disabled. She
  doesn't answer. She clicks "Was It Down" in the header, and then "Hand in claim".
- Right answer: it still asks, or else the times are gone. NOTES.md says that if the form has times
  in it at midnight, "it asks which day they're for before they can be handed in".
- What it did: the form kept the times, the question vanished, and the claim was saved for March 2.
  March 1 has no claim, so her time there isn't excused and backs nobody. That's in Chromium too.
- In a scene, the same happens if she opens "Your account" and returns by Back or by "My claims".
  With Back, it also happens if she left the screen before midnight.

### For the owner to decide

These are known or look deliberate. I tried each, and each could hurt someone.
- **Should both vendors be asked for a minute that was accepted for two systems?** Three agents had
  Phones 09:00–10:00 and CRM 09:10–09:50 accepted. The report lists a 40-minute CRM fault, but the
  spreadsheet has no CRM row, and nothing says that it was left out. This is NOTES.md's open question.
- **Should one reviewer be able to invite agents with no admin involved?** A reviewer invited three
  addresses of her own (rae+0@, rae+1@ and rae+2@), claimed an hour from each, and accepted all three.
- **Should a mistaken close or acceptance be final?** Closing today at 10:00 refused every later
  claim for it. Once supported minutes were accepted, a false claim couldn't be set aside.
- **Should the hour that's repeated in autumn count twice?** In Sydney on April 4, an agent who lost
  02:00–02:30 in both passes got 30 minutes. A claim from the second pass backed two from the first.
- **May an agent learn when colleagues were down?** One who claimed 00:00–09:00 was shown that just
  08:00–08:30 was backed, once that had been accepted.
- **Should names that look alike count as the same?** "Maria Garcia" with one space and with two are
  drawn alike in a review, with no addresses. So are two systems called "Call log" in those two ways,
  and their claims don't back each other.
- **Should an agent's saves have a lower limit?** 100,000 corrections of one claim, from a script,
  took the server from 23 MB to 230 MB.

### What else I tried
- The spreadsheet against a separate count of each minute, on days of 1,000 to 25,000 claims with 900
  remainders accepted. It had the same rows, matched the report's total, and was the same after a kill.
- A month of 550,000 claims with 1,100 people. The report and the spreadsheet each took 1.2 s.
- Claims racing a close, a kill during saves, and two admins demoting or disabling each other at once.
- Visitors and agents on the staff's routes, inviting an address again, and restarts with an
  ADMIN_EMAIL that's already someone's.
- The edges of times and dates, odd time zones, and odd names and addresses.
- In the page: two agents at one desk, a lost network, a system that's retired during typing, and
  correcting a claim that another tab has withdrawn and replaced.

I didn't try a real mail relay, backups, or any browser but Chromium.

## 2027-01-09, at ad846d0

I looked where the review above didn't, and found no new bug. No code has changed since, so its two
bugs are still open.

Whoever fixes its bug 2 should try this too, which I saw in a scene. March 1 is closed overnight. The
agent answers "It's for Mar 1", is told that it's closed, and clicks "Go to today". Last night's times
are put back in the form, with a notice but no question, and "Hand in claim" saves them for March 2.

### For the owner to decide

These look deliberate, or come from a default. I tried each, and each could hurt someone.
- **Should a session outlast closing the browser at a shared desk?** Ana signed in and quit Chromium
  without signing out. Opening it again showed her claims and notes, with Correct and Withdraw, and
  asked for no password. A session lasts 30 days, however long it's idle.
- **Should a believed claim share a remainder with one that's set aside?** An agent claimed Phones for
  09:00–12:00 and 12:00–12:10, and the first was set aside. That left one remainder of 09:00–12:10, so
  the ten minutes can't be accepted without the three hours.
- **Should changing the time zone warn about open days?** With the zone still at UTC, three agents
  claimed 07:00–10:00. An admin then chose New York, where it was 05:46. The day was closed and
  accepted, and the spreadsheet excused three hours that hadn't yet begun there.
- **Should staff be told when an invitation can't be delivered?** The relay refused one address for
  good, and couldn't take josé@example.com. Both invitations succeeded, and only the log said so.

### Smaller things, which changed no saved answer
- While a day's supported minutes still waited, a remainder was marked "10 min already excused for
  another system", though nothing on that day had been accepted.
- Typing America/New_York in Settings finds no time zone, since it's listed as "America/New York".
- One note of 300 characters with no spaces pushes the table of claims' Status and "Set aside" off the
  side of a 1,280-pixel window.

### What else I tried
- Mail through a relay on the same machine: 200 invitations at once, refused, deferred and slow
  addresses among good ones, and a kill while the relay was down. The good ones all arrived.
- Invitations that were sent again, disabled, withdrawn or promoted before they were accepted, and 300
  people joining and signing in from one address behind a proxy.
- Data from 87588ed, before claims could be set aside. It got the System column, and its waiting day
  could have a claim set aside. The old build then refused it. A second server on the same folder was
  refused too, as was a journal that was cut short, emptied or had one bit changed.
- A real midnight in Chromium, with tabs that were frozen, offline or cut off by a stopped server. All
  moved on to the new day. Times typed before a session ended still got the question afterwards.
- In Chromium: double clicks with "Hide decided" on, a colleague's decision or ruling just before a
  click, Back with a dialog open, two tabs correcting one claim, nine tabs at once, and signing out
  offline. No reason, reply or correction turned up in another row, day or account.
- The tables' sorting, searching, filters and pages, and a reviewer who is disabled or demoted with a
  review open.
- 1,000 scripted agents asking for their screens over and over, while 300 claims were handed in. The
  slowest claim took 0.9 s. A day of 12,000 claims in New York's and London's zones took under 0.3 s
  for each query.

I couldn't try backups or `stet deploy docker`, which need a tool that this copy of Stet leaves out. I
didn't try a relay with TLS or a login, or any browser but Chromium.
