# Notes

## Open questions
None.

## Rules that always hold

| Who | Sees | Does |
|-|-|-|
| Agent | Their own claims, and what was decided about them | Hands in, corrects and withdraws their own claims while the day is open. Replies to a return |
| Reviewer | Every claim of a closed day, the monthly report, and the list of people | Closes days, sets claims aside and restores them, accepts supported minutes, decides remainders, invites, disables and enables agents |
| Admin | What a reviewer sees | What a reviewer does. Also gives roles, lists the systems and changes the settings |

Support
1. An agent's minute is supported only when they're one of at least the required number of different
   agents who claim it for the same system, in claims that stand, and then it always is. A claim
   stands unless it's set aside.
2. One agent's overlapping claims count once, so nobody can back themselves up.
3. Every claimed minute of a closed day is either supported or in exactly one remainder, and no
   other minute is.
4. No minute is excused twice, even if it was claimed for two systems. The spreadsheet has every
   accepted minute, and no other.

Claims

5. Agents never see each other's claims, and an open page gives no sign when a colleague claims.
6. Only agents hand in claims, and each changes only their own.
7. Nobody claims time that hasn't passed yet.
8. Once a day is closed, no claim is added to it, changed or withdrawn.

Review

9. A day is closed before review begins, and not before the day itself does. It stays closed, and
   keeps the required number that it was closed with.
10. Only reviewers close days and decide.
11. Any reviewer or admin who has none among a closed day's supported minutes can always accept them,
    in one step, from a screen that's up to date. That comes before any remainder is decided, and
    they stay accepted, whoever accepted them.
12. No minute is ever excused by its own agent's decision, whatever their role has become. So nobody
    decides their own remainder, or accepts a day's supported minutes if even one is their own.
13. Every decision and reply stays on record, under the name of whoever made it.
14. Only an admin changes the systems and the settings.

People

15. An agent is never sent another person's address.

Setting aside

16. A claim that's set aside backs nobody and is backed by nobody. The supported minutes are exactly
    those that there would be had it never been handed in, with the number that the day was closed
    with.
17. Only reviewers and admins set a claim aside or restore it, only while its day waits for its
    supported minutes to be accepted, and never for a system that they claimed themselves that day.
18. The claim itself never changes. Each step stays on record for staff, with who, when and why.
19. The supported minutes that a reviewer accepts are the ones that they were shown, and never change
    afterwards.
20. An agent is never told that a colleague's claim was set aside. They're told of their own only
    once the supported minutes are accepted, and never of one that was restored.
21. No new remainder mixes minutes that stand with minutes that are only in set-aside claims.

The spreadsheet

22. Every row says which system, and never names one for which those minutes weren't accepted. A
    supported minute is under a system for which it's supported, whatever remainders are accepted.
23. Downloading the same month twice, with nothing changed in between, gives the same file.

Midnight

24. Times typed before midnight are never saved for the new day unless their agent says so.

## Other rules that a user would notice
- People join by invitation only. Otherwise one agent could open three accounts and agree with
  themselves.
- In every role, a sign-in ends after 30 minutes with no request from its browser, and in any case 12
  hours after it began. Typing, reading, and a screen that keeps itself up to date aren't requests.
  An open screen then hides itself, and is there again if the same person signs in.
- Two people may have the same name, and a name can't be changed once its invitation is accepted.
- If anyone else in People has an agent's name, even someone who is disabled or only invited, staff
  see it with the address, as in "Maria Garcia (maria.g@example.com)". That's in the timelines and
  their text, the remainders and the agent's replies to them, the table of claims and the monthly
  report. Whoever closed a day, made a decision or set a claim aside is shown by name alone.
- Two names are the same, for people as for systems, if they differ only in case, in the spaces
  around them, or in how an accented letter was typed.
- The required number is 3 until an admin changes it, and is never below 2.
- Days and times are those on the center's clock, whose time zone an admin sets. It's UTC until then.
- A claim includes its first minute and not its last, so 09:00–09:30 and 09:30–10:00 don't overlap.
- A claim stays within one day. An end of 00:00 is the midnight that ends it, and a fault that runs
  on takes a second claim on the next day. 00:00–00:00 is refused, so a whole day takes two claims.
- An agent's screen moves on to the new day at midnight. If the form has times in it then, it asks
  which day they're for before they can be handed in. It asks again if they go to another day's form
  and back. If the form itself has gone meanwhile, as on a visit to another screen, it comes back
  empty, and a notice may quote what was typed.
- A claim can't include the hour that's skipped when the clocks go forward.
- The hour that's repeated when the clocks go back counts as one. So a claim from its first pass
  backs a claim from its second, an agent who loses both is excused for one, and during the second
  pass a claim from the first waits until the clock reaches its end again.
- An agent can claim for today and the 30 days before it, up to 50 times for each day.
- A corrected claim is listed as handed in at the time of its last correction.
- Reviewers can't read an open day's claims. They see only how many there are, and from how many
  agents.
- A day may be closed before it's over, after a warning. A fault later that day can never be claimed.
- Staff who have a supported minute on a day may close it and read it. In place of the button to
  accept, they're told "Some of these minutes are your own, so another reviewer has to accept them."
  Once someone has, they may decide other people's remainders. Their own remainders, and their
  supported minutes on other days, don't stop them from accepting.
- A reviewer can't refuse supported minutes, except by setting aside the claims behind them, one at a
  time. That takes a reason of up to 300 characters, and restoring takes none. A claim can't be set
  aside twice in a row, or restored while it stands.
- Staff are kept from a system by any claim of their own for it that day, even one that's set aside
  or has no supported minute.
- If a claim has been set aside or restored since a screen was drawn, accepting from that screen is
  refused, even if the minutes have come back to what it shows. So is acting on that same claim.
- While a day's supported minutes wait, its table of claims is right below them, and has the buttons
  to set aside and restore. Afterwards it's at the end of the review, and still has each step.
- If setting aside leaves nothing supported, the day still waits at that step. Its button reads "Go
  on to the remainders", and counts as accepting.
- A set-aside claim's minutes are remainders, unless another claim of its agent's has them supported.
  They're decided like any others.
- Staff see what's set aside marked in the table of claims, the timelines and their text. Totals,
  faults and every count of agents who were down follow the claims that stand.
- A remainder whose minutes its agent claims for that system only in set-aside claims is marked "Set
  aside" in place of its count of agents, with each such claim's reason. Returning it starts with the
  reason that was given last. One whose minutes are also in a claim that stands isn't marked.
- A remainder that an earlier release saved may have both kinds of minute, and is then marked. It
  stays whole, with its decisions, unless its day still waits and a claim is set aside or restored.
- An agent reads who set their claim aside and why. A colleague who lost backing sees an ordinary
  remainder.
- An agent sees which of their own minutes were supported, once those are accepted. They're never
  told who else claimed, or how many did.
- A remainder is an unbroken stretch of one agent's unsupported minutes on one system, however many
  of their claims it came from. It ends where minutes that stand meet minutes that are only in
  set-aside claims, and restoring the claim joins them again.
- A review shows a long list a page at a time: 20 systems, 50 agents in a system's timeline or its
  text, and 100 remainders. Every total covers the whole day, but the browser's Find and a printout
  only have the pages that are showing. "Hide decided" goes back to the first page of remainders.
- Returning a remainder takes a reason, which the agent reads. A reviewer can undo a decision.
- An agent can reply once to a return, within seven days, which puts it back in front of the
  reviewers. Its times can't change.
- If a day has no supported minutes, closing it goes straight to the remainders, and none of its
  claims can be set aside.
- A minute that's claimed for two systems is excused if either is accepted. Otherwise it's waiting
  if either is.
- A system can be renamed or retired, but not deleted. A retired one takes no new claims. No two
  have the same name.
- Someone who is promoted or disabled keeps their claims, and those still support their colleagues'.
  A promoted agent is still told of a return on their first screen, and can reply to it.
- The report and its spreadsheet cover closed days only. The report's "Set aside" counts each agent's
  claims that stand set aside, even on a day whose supported minutes aren't accepted yet.
- The spreadsheet's columns are Date, Agent, Email, From, Until, Minutes and System. It goes by day,
  then by agent, and then by each row's start.
- A row is an unbroken stretch of an agent's excused time on one system, whether that's supported
  minutes, accepted remainders or both.
- A minute that was accepted for two systems has one row, in any month, and there's no separate list.
  Where both are supported, or both are remainders, the row that's running keeps it. If a row could
  start with either, it takes the one that was added to Settings first. So Phones 09:00–09:30 and CRM
  09:20–10:00 give Phones 30 minutes and CRM 30, and a vendor's total can be less than the time that
  was accepted for their system.
- A row has the name that its system has at the download, even if it's retired. A name that a
  spreadsheet would run as a formula or change, such as =1+1, gets a ' before it, as an agent's does.
