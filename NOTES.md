# Notes

## Open questions
None.

## Rules that always hold

| Who | Sees | Does |
|-|-|-|
| Agent | Their own claims, and what was decided about them | Hands in, corrects and withdraws their own claims while the day is open. Replies to a return |
| Reviewer | Every claim of a closed day, the monthly report, and the list of people | Closes days, sets claims aside and restores them, accepts supported minutes, decides remainders, invites, disables and enables agents |
| Admin | What a reviewer sees | What a reviewer does. Also gives roles, lists the systems and changes the settings |

1. Nobody sees or does more than the table gives their role. Reviewers and admins are the *staff*.
2. An agent is never sent another person's address or claims, and their open page gives no sign when
   a colleague claims. They're never told that a colleague's claim was set aside. They're told of
   their own only once the supported minutes are accepted, and never of one that was restored.
3. Nobody claims time that hasn't passed yet, and times typed before midnight are never saved for the
   new day unless their agent says so.
4. A day is closed before review begins, and not before the day itself does. It stays closed, keeps
   the required number that it was closed with, and has no claim added, changed or withdrawn.
5. An agent's minute is supported exactly when they're one of at least the required number of
   different agents who claim it for the same system, in claims that stand. One agent's overlapping
   claims count once, and a claim that's set aside counts as if it had never been handed in.
6. Every claimed minute of a closed day is either supported or in exactly one remainder, and no
   other minute is. No new remainder mixes minutes that stand with minutes that are only in set-aside
   claims.
7. A claim is set aside or restored only while its day's supported minutes wait to be accepted, and
   never by someone who claimed that system that day.
8. Staff who have none among a closed day's supported minutes can always accept them, in one step,
   from a screen that's up to date. That comes before any remainder is decided. The minutes that they
   accept are the ones that they were shown, and those stay accepted and never change.
9. No minute is ever excused by its own agent's decision, whatever their role has become. So nobody
   decides their own remainder, or accepts a day's supported minutes if even one is their own.
10. Every decision, reply, setting aside and restoring stays on record, with who, when and any reason.
11. The spreadsheet has every accepted minute once, even if it was claimed for two systems, and no
    other minute. Each is under a system for which it was accepted, and a supported minute is under
    one for which it's supported.
12. Downloading the same month twice, with nothing changed in between, gives the same file.

## Other rules that a user would notice

People and systems
- Typing, reading, and a screen that keeps itself up to date don't keep a sign-in alive. When it
  ends, an open screen hides itself, and is there again if the same person signs in.
- Two people may have the same name, and a name can't be changed once its invitation is accepted.
- If anyone else in People has an agent's name, even someone who is disabled or only invited, staff
  see it with the address, as in "Maria Garcia (maria.g@example.com)". Whoever closed a day, made a
  decision or set a claim aside is shown by name alone.
- Two names are the same, for people as for systems, if they differ only in case, in the spaces
  around them, or in how an accented letter was typed.
- Someone who is promoted or disabled keeps their claims, and those still support their colleagues'.
  A promoted agent is still told of a return on their first screen, and can reply to it.
- A system can be renamed or retired, but not deleted. A retired one takes no new claims. No two
  have the same name.

Claims
- A claim includes its first minute and not its last, so 09:00–09:30 and 09:30–10:00 don't overlap.
- A claim stays within one day. An end of 00:00 is the midnight that ends it, and a fault that runs
  on takes a second claim on the next day. 00:00–00:00 is refused, so a whole day takes two claims.
- A claim's note, a reason and a reply each have up to 300 characters.
- A corrected claim is listed as handed in at the time of its last correction.
- An agent's screen moves on to the new day at midnight. If the form has times in it then, it asks
  which day they're for before they can be handed in. It asks again if they go to another day's form
  and back. If the form itself has gone meanwhile, as on a visit to another screen, it comes back
  empty, and a notice may quote what was typed.
- A claim can't include the hour that's skipped when the clocks go forward.
- The hour that's repeated when the clocks go back counts as one. So a claim from its first pass
  backs a claim from its second, an agent who loses both is excused for one, and during the second
  pass a claim from the first waits until the clock reaches its end again.

Reviewing a day
- Of an open day, staff see only how many claims there are, and from how many agents.
- If a day has no supported minutes, closing it goes straight to the remainders, and none of its
  claims can be set aside.
- Staff who have a supported minute on a day may close it and read it. In place of the button to
  accept, they're told "Some of these minutes are your own, so another reviewer has to accept them."
  Once someone has, they may decide other people's remainders.
- While a day's supported minutes wait, its table of claims is right below them, and has the buttons
  to set aside and restore. Afterwards it's at the end of the review, and still has each step.
- A review counts supported minutes as backed even while they wait. So a remainder that overlaps its
  agent's supported minutes on another system is marked as already excused from the start.
- A review shows a long list a page at a time: 20 systems, 50 agents in a system's timeline or its
  text, and 100 remainders. Every total covers the whole day, but the browser's Find and a printout
  only have the pages that are showing. "Hide decided" goes back to the first page of remainders.

Setting aside
- Claims are set aside one at a time, each with a reason, and restoring takes none. A claim can't be
  set aside twice in a row, or restored while it stands.
- Staff are kept from a system by any claim of their own for it that day, even one that's set aside
  or has no supported minute.
- If a claim has been set aside or restored since a screen was drawn, accepting from that screen is
  refused, even if the minutes have come back to what it shows. So is acting on that same claim.
- If setting aside leaves nothing supported, the day still waits at that step. Its button reads "Go
  on to the remainders", and counts as accepting.
- Staff see what's set aside marked in the table of claims, the timelines and their text. Totals,
  faults and every count of agents who were down follow the claims that stand.

Remainders
- A remainder is an unbroken stretch of one agent's unsupported minutes on one system, however many
  of their claims it came from.
- Minutes that an agent claims for a system only in set-aside claims are a remainder of their own,
  until a claim is restored. It's marked "Set aside" in place of its count of agents, with each such
  claim's reason, and returning it starts with the latest. A remainder that an earlier release saved
  may also have minutes that stand. It's marked too, and stays whole unless its day is cut up afresh.
- Returning a remainder takes a reason. Its agent can reply once for each remainder, within seven
  days of the latest return, which puts it back in front of the reviewers with the same times.
- A minute that's claimed for two systems is excused if either is accepted. Otherwise it's waiting
  if either is.

The report and the spreadsheet
- Both cover closed days only. The report's "Set aside" counts each agent's claims that stand set
  aside, even on a day whose supported minutes aren't accepted yet.
- The spreadsheet goes by day, then by agent, and then by each row's start. A row is an unbroken
  stretch of an agent's excused time on one system, whether that's supported minutes, accepted
  remainders or both.
- If a minute is supported for two systems, or is in accepted remainders for both, the row that's
  running keeps it. If a row could start with either, it takes the one that was added to Settings
  first. So Phones 09:00–09:30 and CRM 09:20–10:00 give Phones 30 minutes and CRM 30.
- A row has the name that its system has at the download, even if it's retired. An agent's or a
  system's name that a spreadsheet would run as a formula or change, such as =1+1, gets a ' before it.
