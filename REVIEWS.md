# Reviews

## 2027-01-09, at 844246f

Two bugs, both in the page. I found no wrong total, lost claim or leak in the server.

### Bugs

**1. A large day's review freezes the browser for minutes.**
- Input: 500 agents each hand in 20 claims for one day. Each is for one of 40 systems, starts at a
  random minute from 07:00 to 21:40, and lasts 1 to 20 minutes. Eight agents are required. A reviewer
  closes the day, and opens /review/DATE from the built server in headless Chromium.
- Right answer: the review appears in a few seconds. AGENTS.md says that a day can have tens of
  thousands of claims, and README.md said that a review takes time in step with its claims. This is
  the only screen on which a day's minutes can be accepted.
- What it did: the tab was frozen for a minute. With half the claims and systems it took 13 s, both
  before and after the supported minutes were accepted. The server answered each of the screen's large
  queries in under 0.6 s, even on the last of these days, which were all drawn in much the same way.

| Claims | Remainders | Until the review appears |
|-|-|-|
| 1,000 | 1,052 | 0.8 s |
| 5,000 | 5,319 | 13 s |
| 10,000, as above | 10,551 | 60 s |
| 25,000 of up to 90 minutes, on 60 systems, with 25 required | 42,624 | Still frozen after 21 minutes, when I stopped it |

**2. Last night's times can be handed in for the wrong day, with no question.**
- Input: on March 1, an agent at /claims chooses Phones and types 08:00 and 08:30, without handing
  it in. At 09:00 on March 2 the tab asks "Which day is it for?" and the button is disabled. She
  doesn't answer. She clicks "Was It Down" in the header, and then "Hand in claim".
- Right answer: it still asks, or else the times are gone. NOTES.md says that if the form has times
  in it at midnight, "it asks which day they're for before they can be handed in".
- What it did: the form kept the times, the question vanished, and the claim was saved for March 2.
  March 1 has no claim, so her time there isn't excused and backs nobody. That's in Chromium too.
- In a scene, the same happens if she opens "Your account" and returns by Back or by "My claims".
  With Back, it also happens if she left the screen before midnight.

### For the owner to decide

These are known or look deliberate. I tried each, and each could hurt someone.
- **Should both vendors be asked for a minute that was accepted for two systems?** Three agents had
  Phones 09:00–10:00 and CRM 09:10–09:50 accepted. The report lists a 40-minute CRM fault, but the
  spreadsheet has no CRM row, and nothing says that it was left out. This is NOTES.md's open question.
- **Should one reviewer be able to invite agents with no admin involved?** A reviewer invited three
  addresses of her own (rae+0@, rae+1@ and rae+2@), claimed an hour from each, and accepted all three.
- **Should a mistaken close or acceptance be final?** Closing today at 10:00 refused every later
  claim for it. Once supported minutes were accepted, a false claim couldn't be set aside.
- **Should the hour that's repeated in autumn count twice?** In Sydney on April 4, an agent who lost
  02:00–02:30 in both passes got 30 minutes. A claim from the second pass backed two from the first.
- **May an agent learn when colleagues were down?** One who claimed 00:00–09:00 was shown that just
  08:00–08:30 was backed, once that had been accepted.
- **Should names that look alike count as the same?** "Maria Garcia" with one space and with two are
  drawn alike in a review, with no addresses. So are two systems called "Call log" in those two ways,
  and their claims don't back each other.
- **Should an agent's saves have a lower limit?** 100,000 corrections of one claim, from a script,
  took the server from 23 MB to 230 MB.

### What else I tried
- The spreadsheet against a separate count of each minute, on days of 1,000 to 25,000 claims with 900
  remainders accepted. It had the same rows, matched the report's total, and was the same after a kill.
- A month of 550,000 claims with 1,100 people. The report and the spreadsheet each took 1.2 s.
- Claims racing a close, a kill during saves, and two admins demoting or disabling each other at once.
- Visitors and agents on the staff's routes, inviting an address again, and restarts with an
  ADMIN_EMAIL that's already someone's.
- The edges of times and dates, odd time zones, and odd names and addresses.
- In the page: two agents at one desk, a lost network, a system that's retired during typing, and
  correcting a claim that another tab has withdrawn and replaced.

I didn't try a real mail relay, backups, or any browser but Chromium.
