# Notes

## Open questions
The brief is silent on these. Each has the answer that the app gives today. The first three let
someone do harm that no rule stops, so they need the owner's answer before a release.

- **May someone excuse their own time once they're staff?** Not as a remainder, but they may accept
  a day's supported minutes even if some are their own. Staff also decide what's supported: a
  promoted agent can invite two more addresses of their own, repeat their claim from those, close
  the day and accept it. An admin can lower the required number too. The alternative is that only
  someone with no claim on a day closes and accepts it, which needs a second reviewer, and that only
  admins invite.
- **May an agent learn when colleagues were down?** Yes, within their own claims. Once the supported
  minutes are accepted, an agent sees which of theirs were among them, and is never told who else
  claimed or how many did. But one who claims the whole day sees every supported span, and with 2
  required those are exactly their colleagues' times. The alternative is to show only each day's
  totals, which would leave them unable to tell what was returned, or to limit a claim's length.
- **May a reviewer refuse supported minutes?** No. So the agent who claims the whole day is excused
  for every real fault, and counts as a witness to anything that their colleagues claim. Disabling
  them changes neither. The alternative is to let a reviewer set an agent's claims aside before
  accepting.
- **May a day be closed before it's over?** Yes, since a center that shuts at six may want to review
  at seven. The reviewer is warned first, because closing can't be undone: a fault later that day
  can never be claimed. The alternative is to wait for midnight.
- **Is the hour that's repeated when the clocks go back one hour or two?** One. So a claim from its
  first pass backs a claim from its second, an agent who loses both is excused for one, and during
  the second pass a claim from the first waits until the clock reaches its end again. The
  alternative is to ask which pass is meant, which only matters to a center that's open then.
- **May a reviewer read claims while their day is open?** No. Review begins after closing, so until
  then they see only how many claims there are, and from how many agents.
- **What can an agent do with a returned remainder?** Reply once, within seven days, which puts it
  back in front of the reviewers. Its times can't change.
- **May two people have the same name?** Yes, and a name can't be changed once its invitation is
  accepted. The review and the report show only names, and the spreadsheet has addresses too. The
  alternative is to refuse a name that's taken.

## Rules that always hold

| Who | Sees | Does |
|-|-|-|
| Agent | Their own claims, and what was decided about them | Hands in, corrects and withdraws their own claims while the day is open. Replies to a return |
| Reviewer | Every claim of a closed day, the monthly report, and the list of people | Closes days, accepts supported minutes, decides remainders, invites, disables and enables agents |
| Admin | What a reviewer sees | What a reviewer does. Also gives roles, lists the systems and changes the settings |

Support
1. A minute is supported only when the required number of different agents claim it for the same
   system, and then it always is.
2. One agent's overlapping claims count once, so nobody can back themselves up.
3. Every claimed minute of a closed day is either supported or in exactly one remainder, and no
   other minute is.
4. No minute is excused twice, even if it was claimed for two systems. The spreadsheet has every
   accepted minute, and no other.

Claims

5. Agents never see each other's claims, and an open page gives no sign when a colleague claims.
6. Only agents hand in claims, and each changes only their own.
7. Nobody claims time that hasn't passed yet.
8. Once a day is closed, no claim is added to it, changed or withdrawn.

Review

9. A day is closed before review begins, and not before the day itself does. It stays closed, and
   keeps the required number that it was closed with.
10. Only reviewers close days and decide.
11. The supported minutes are accepted in one step, before any remainder is decided, and stay
    accepted.
12. Nobody decides their own remainder, as an agent who has become a reviewer might.
13. Every decision and reply stays on record, under the name of whoever made it.
14. Only an admin changes the systems and the settings.

## Other rules that a user would notice
- People join by invitation only. Otherwise one agent could open three accounts and agree with
  themselves.
- The required number is 3 until an admin changes it, and is never below 2.
- Days and times are those on the center's clock, whose time zone an admin sets. It's UTC until then.
- A claim includes its first minute and not its last, so 09:00–09:30 and 09:30–10:00 don't overlap.
- A claim stays within one day. An end of 00:00 is the midnight that ends it, and a fault that runs
  on takes a second claim on the next day. 00:00–00:00 is refused, so a whole day takes two claims.
- An agent's screen moves on to the new day at midnight. If the form has times in it then, it asks
  which day they're for before they can be handed in.
- A claim can't include the hour that's skipped when the clocks go forward.
- An agent can claim for today and the 30 days before it, up to 50 times for each day.
- A corrected claim is listed as handed in at the time of its last correction.
- A remainder is an unbroken stretch of one agent's unsupported minutes on one system, however many
  of their claims it came from.
- Returning a remainder takes a reason, which the agent reads. A reviewer can undo a decision.
- If a day has no supported minutes, closing it goes straight to the remainders.
- A minute that's claimed for two systems is excused if either is accepted. Otherwise it's waiting
  if either is.
- A system can be renamed or retired, but not deleted. A retired one takes no new claims. No two
  have the same name.
- Someone who is promoted or disabled keeps their claims, and those still support their colleagues'.
  A promoted agent is still told of a return on their first screen, and can reply to it.
- The report and its spreadsheet cover closed days only.
