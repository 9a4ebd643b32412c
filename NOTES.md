# Notes

## Open questions
None.

## Rules that must always hold
1. A batch that differs in a direction the panel never tested is referred, and never passed
   automatically.
2. Nothing passes automatically that's as far off as a trial the panel didn't accept, and no trial
   that the panel didn't reject would fail. That goes for old versions as well as new ones.
3. A trial never sets one direction's `fail_from` while it also reaches the `fail_from` of another.
4. Every verdict names the exact tolerance version that produced it, and neither is ever rewritten.
5. Judging again gives a batch only the verdict that a new batch with its reading would get, and
   never touches one that has passed or failed, or is in an open study.
6. A judge has one vote on each trial, however often they saw it, and an erratic judge has none.
7. Adding a judge changes no trial or code, and nobody else's sheet or answers. They're screened and
   counted exactly as if they'd been on the panel from the start.
8. No study becomes inconclusive while its unfinished judges could save it, and a refused closing
   changes nothing.
9. Judging is blind: a panelist can't learn from the service what's behind a code. So nobody in the
   lab sits on an open study's panel, and a judge can't join the lab while their study is open.
10. Judging is private: nobody else is shown a panelist's answers, or can give or change them. A
    plan and judging again give away nothing about the answers in an open study, and a refused
    closing gives away no vote.
11. Every planned target tests its direction and no other, and can be entered as a trial as it
    stands. A plan never asks for an amount in a disputed range, or names a batch that's in one.
12. A plan counts every batch that would still be referred as waiting somewhere.
13. Nobody gets an account except from the settings or the head's invitation, and an invitation
    never opens an account that has joined.
14. Nobody can set another's password. Joining and changing a password refuse exactly the same ones
    for a name.

## Other rules
These are the ones that neither SPEC.md nor README.md gives.

### Accounts
- One server is one paint maker, so everyone in the lab sees every color.
- No route deletes an account or shuts it out.
- Inviting a name that couldn't join gets 400. Names that differ only in case are the same name.
- A join gets 403 for a code that's wrong, used, replaced or out of time, and isn't told which. It
  gets 400 with no code. Any `name` that it sends is ignored.
- Someone who's invited is no member until they join: seating them gets 400, and a role gets 404.
- A name may be an email address, on the head's word. Someone who joined under one without an
  invitation still can't be seated or given a role, and needs inviting under another name.
- Older builds kept no record of joining. `GET /members` lists their members first, in order of what
  the clock read as each joined.
- A replaced head keeps their password and tokens. If a server already had several heads, they all
  stay until a start adds another.
- A name that's only invited can be a new `HEAD_NAME`. One with a refused `HEAD_PASSWORD` adds
  nobody, and the server goes on with the head that it had.
- A password has at least 8 characters and at most 4,096 bytes, and isn't a well-known one or the
  member's name. Any other gets 400. It counts as the name if they only differ in case, in
  whitespace at either end, in how an accent is encoded, in ß for ss, or in ı or İ for i.

### Readings
- A reading has at most two decimal places, with L* from 0 to 100, and a* and b* from -200 to 200.
- Differences are CIE's ΔL*, ΔC* and ΔH*, rounded to hundredths. A standard with C* under 5 has no
  real hue, so its intensity is Δb* (yellower or bluer) and its hue is -Δa* (greener or redder).
- Any other standard's hue angle, from +a* toward +b*, says how `hue_plus` and `hue_minus` look, in
  old versions too. From 0° they're yellower and bluer, from 45° yellower and redder, from 70°
  greener and redder, from 110° greener and yellower, from 135° bluer and yellower, from 200° bluer
  and greener, from 240° redder and greener, and from 300° redder and bluer.

### Studies
- A color has one open study at a time, and at most 10,000 trials in its closed ones.
- A study has 1 to 100 trials and 3 to 100 judges. No trial may match the standard.
- A study has an identical pair for every three trials, if that comes to more than four.
- Someone who has been in the lab since a study opened can't be added to it even if they never
  looked at its key. That includes a head who was replaced. They can judge any study that opens
  after they left.
- Nobody is ever taken off a panel, so a judge who never finishes still takes one of its seats.
- Adding a judge to a study that has ended gets 409, whoever is named. If it's only full, a name
  that can't be seated gets 400.
- An answer is final. Sending the same one again is harmless, and sending the other gets 409.
- A judge who's erratic in both ways has the standing `rejected_identical`.
- Both reasons for refusing an early closing get one code and message, which has no name or count.
  Otherwise it would show whether the first one or two judges to finish were erratic.
- An inconclusive study shows no tallies, publishes no version, and leaves its batches referred.

### Limits and verdicts
- If a later panel disagrees with an earlier one, both count, and what lies between is referred.
- When a trial that wasn't accepted is inside the limits or exactly on their edge, traces aside, the
  direction that used most of its limit is lowered, to the largest accepted error below the trial's.
  The deepest such trial goes first. Only those two rankings round shares, to millionths. Of two
  directions that used as much, the one that README.md lists first is lowered.
- One rejection may lower two directions. If the first falls to 0, and that makes the trial's error
  there a trace, the trial can be inside the limits again, and the next direction is lowered too.
- Errors add up, so a batch like an accepted trial that was off in several directions can be
  referred.
- A published version is never fitted again, so a change to the fit applies from a color's next
  closing.
- A batch gets 409 until its color has a tolerance.
- Names and labels needn't be unique, so a lot that's measured again is a new batch.
- A panel's verdict on a referred batch stands even where the limits would refer it again. It names
  the version that the viewing published, which holds that finding.
- Judging again leaves a batch exactly as it is if it would be referred again, even for another
  reason. So one that split a panel always waits for another panel.
- Judging again is one change to the store, which gets about a second. That's enough for tens of
  thousands of batches. With too many it's refused, and decides none.

### Plans
- A plan's `waiting` includes batches that are in an open study, or that split a panel. It's only
  `batch` that passes over those, and it still names another batch that reads the same.
- A planned trial is left out if its target, once rounded, is no valid reading. Unless the standard
  is neutral, so is one that's duller, or off in hue, by more than the standard's C*. A trial that's
  left out names no batch, so the direction's other trial may.
- A plan is the same whether or not the color has room for another study.
