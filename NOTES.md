# Notes

## Open questions
None.

## Rules that must always hold
1. A batch that differs in a direction the panel never tested is referred, and never passed
   automatically.
2. Nothing passes automatically that's as far off as a trial the panel didn't accept, and no trial
   that the panel didn't reject would fail. That goes for old versions as well as new ones.
3. A judge has one vote on each trial, however often they saw it, and an erratic judge has none.
4. Every verdict names the exact tolerance version that produced it, and neither is ever rewritten.
5. Judging is blind: a panelist can't learn from the service what's behind a code.
6. Judging is private: nobody else is shown a panelist's answers, or can give or change them.
7. A trial never sets one direction's `fail_from` while it also reaches the `fail_from` of another.
8. Nobody gets an account except from the settings or the head's invitation, and an invitation never
   opens an account that has joined.
9. Nobody can set another's password.
10. Judging again gives a batch only the verdict that a new batch with its reading would get, and
    never touches one that has passed or failed, or is in an open study.
11. Every planned target tests its direction and no other, and can be entered as a trial as it
    stands.
12. Neither the plan nor judging again gives away anything about the answers in an open study.
13. Adding a judge changes none of the study's trials or codes, and nobody else's sheet or answers.
14. At closing, an added judge is screened and counted exactly as if they'd been on the panel from
    the start.
15. A plan never asks for an amount in a disputed range, or names a batch that's in one.
16. A plan counts every batch that would still be referred as waiting somewhere.
17. No study becomes inconclusive while its unfinished judges could save it.
18. A refused closing changes nothing, and gives away no vote.
19. Joining and changing a password refuse exactly the same passwords for a name.

## Other rules
- One server is one paint maker. Everyone in the lab sees every color, and accounts aren't deleted.
- No route shuts out an account, even a second one that someone made before invitations.
- Inviting a name that couldn't join gets 400. Names that differ only in case are the same name.
- A join gets 403 for a code that's wrong, used, replaced or out of time, and isn't told which. It
  gets 400 with no code. Any `name` that it sends is ignored.
- Someone who's invited is no member until they join: seating them gets 400, and a role gets 404.
- A name may be an email address, on the head's word. Someone who joined under one without an
  invitation still can't be seated or given a role, and needs inviting under another name.
- Older builds kept no record of joining. `GET /members` lists their members first, in order of what
  the clock read as each joined.
- A new head leaves the rest of the lab as it is. The earlier heads keep their passwords and tokens,
  as panelists.
- If a server already had several heads, they all stay until a start adds another.
- A name that's only invited can be a new `HEAD_NAME`. One with a refused `HEAD_PASSWORD` adds
  nobody, and the server goes on with the head that it had.
- A password has at least 8 characters and at most 4,096 bytes, and isn't a well-known one or the
  member's name. Any other gets 400, on joining and on changing it.
- A password counts as the name if they only differ in case, in whitespace at either end, in how an
  accent is encoded, in ß for ss, or in ı or İ for i.
- Nobody in the lab sits on a panel, and a judge can't join the lab while their study is open.
- Someone who has been in the lab at any time since a study opened could have seen its key, so adding
  them to it gets 400, even if they never looked. That includes a head who was replaced. They can
  judge any study that opens after they left.
- Builds from before judges could be added kept no record of who left the lab. Someone who left
  under one can still be added to a study that's open from then. The head can bar them by making
  them `lab` and then `panelist` again, but only while they're on no open panel.
- An added judge comes last on the panel, and nobody is ever taken off one. A judge who never
  finishes still takes one of its 100 seats.
- Adding a judge to a study that has ended gets 409, whoever is named. If it's only full, a name that
  can't be seated gets 400.
- A reading has at most two decimal places, with L* from 0 to 100, and a* and b* from -200 to 200.
- Differences are CIE's ΔL*, ΔC* and ΔH*, rounded to hundredths. A standard with C* under 5 has no
  real hue, so its intensity is Δb* (yellower or bluer) and its hue is -Δa* (greener or redder).
- Any other standard's hue angle, from +a* toward +b*, says how `hue_plus` and `hue_minus` look, in
  old versions too. From 0° they're yellower and bluer, from 45° yellower and redder, from 70°
  greener and redder, from 110° greener and yellower, from 135° bluer and yellower, from 200° bluer
  and greener, from 240° redder and greener, and from 300° redder and bluer.
- A trial tests each direction that makes up at least half of its distance from the standard, so a
  trial that's much darker and a little greener doesn't test greener.
- There's no allowance for instrument noise: 0.01 in an untested direction refers a batch. A lab
  that wants few referrals has to test all six directions.
- A batch that differs in an untested direction is referred, however far off it is in a tested one.
- A color has one open study at a time, and at most 10,000 trials in its closed ones.
- A study has 1 to 100 trials and 3 to 100 judges. No trial may match the standard.
- A study has an identical pair for every three trials, if that comes to more than four.
- An answer is final. Sending the same one again is harmless, and sending the other gets 409.
- A judge is dropped for contradicting themselves on over a third of the trials, or for rejecting
  over a quarter of the identical pairs. One who accepts every pair is consistent, and keeps their
  vote.
- It takes two thirds of at least three kept judges to accept or reject a trial. Otherwise it's
  split.
- Both reasons for refusing an early closing get the same code and message, which has no name or
  count. Otherwise it would show whether the first one or two judges to finish were erratic.
- An inconclusive study shows no tallies, publishes no version, and leaves its batches referred.
- The lab sees each judge's standing and each trial's tally, but only after closing. A unanimous
  tally does show how each kept judge voted.
- Each version is fitted to the trials of all of the color's closed studies.
- If a later panel disagrees with an earlier one, both count, and what lies between is referred.
  To start afresh, the lab enters the color again.
- For both limits, a trial's error in a direction is a trace, and is overlooked in placing blame,
  only when all three of these hold. Any other error counts.
  - That direction's `pass_up_to` is 0.
  - The trial doesn't test that direction.
  - The error is smaller than that of every rejected trial that tests that direction, in all of the
    color's closed studies. Split trials don't count here.
- When a trial that wasn't accepted is inside the limits or exactly on their edge, traces aside, the
  direction that used most of its limit is lowered, to the largest accepted error below the trial's.
  The deepest such trial goes first. Only those two rankings round shares, to millionths.
- One rejection may lower two directions. If the first falls to 0, and that makes the trial's error
  there a trace, the trial can be inside the limits again, and the next direction is lowered too.
- Errors add up, so a batch like an accepted trial that was off in several directions can be referred.
- A batch gets 409 until its color has a tolerance, and is then judged by the latest version.
- A published version is never fitted again, so a change to the fit applies from a color's next
  closing.
- A version from before sums were exact still rounds each squared share up to millionths, so it can
  refer a batch that's on its edge.
- A new version doesn't change earlier verdicts. A referred batch waits for a study that lists it,
  or for the lab to judge its color again. Nothing else gives a batch another verdict.
- Judging again leaves a batch exactly as it is if it would be referred again, even for another
  reason. So one that split a panel always waits for another panel.
- A panel's verdict on a referred batch stands even where the limits would refer it again. It names
  the version that the viewing published, which holds that finding.
- Judging again is one change to the store, which gets about a second. That's enough for tens of
  thousands of batches. With too many it's refused, and decides none.
- A plan's `waiting` includes batches that are in an open study, or that split a panel. It's only
  `batch` that passes over those, and it still names another batch that reads the same.
- A planned trial is left out if its target, once rounded, is no valid reading. Unless the standard
  is neutral, so is one that's duller, or off in hue, by more than the standard's C*. A trial that's
  left out names no batch, so the direction's other trial may.
- A plan is the same whether or not the color has room for another study.
- Names and labels needn't be unique, so a lot that's measured again is a new batch.
