# Reviews

## 2027-01-09, of 7384b4f
**No bug was found.** Readings below are (L*, a*, b*), and each standard is (50, 0, 0).

### What was tried, on the built server
- 500 random colors, each through three rounds of plan, study, close and judge again. Differences,
  limits, verdicts and targets all matched a separate model, written from README.md's and NOTES.md's
  rules. The standards included grays, the edge at C* 5, and the corners of the range.
- Odd names, numbers, fields and cursors. Strangers and panelists on the lab's routes. Another
  member's `Idempotency-Key`. A lab member demoted halfway through sending a study that seats them.
  Heads replaced during a study. Whether a code or its place hints at its card, over 1,500 studies.
- 220 racing requests to add judges, and eight racing closings. A kill as 100 judges answered, which
  lost none of 11,563 confirmed answers. A second server on the data, data cut short, and a link to it.
- 100 trials with 100 judges, a color with 10,000 trials, backlogs of up to 200,000 batches, an
  upgrade from the build before the last ticket, and README.md's two scripts.

### For the owner to decide
Each of these follows the written rules, but could hurt a user. The worst comes first.

1. **Someone who has read a study's key can still judge it, across the upgrade.** This is the open
   question in NOTES.md, and its remedy doesn't always work. On the earlier build, lee read an open
   study's key, was made a panelist, and was seated on a second study. After the upgrade, making lee
   `lab` got 409 `on_panel`, and adding lee to the first study got 200. The remedy did work for
   someone on no open panel.
2. **A judge who later joins the lab can work out the others' votes.** ann rejected a trial that bob
   and cyd accepted. Once the study had closed and she was made `lab`, she could read both her own
   sheet and the tally of 2 to 1. NOTES.md only owns up to unanimous tallies. Should the tallies be
   kept from a study's own judges?
3. **Judges who accept every card are kept.** Three of them accepted (90, 0, 0), and a batch that's
   40 lighter then passed automatically. No card is there to catch a judge who isn't looking.
4. **A trace can get the wrong direction blamed.** With (49.5, 0, 0) accepted and (49, -0.57, 0)
   rejected, the batch (49, 0, 0) fails as darker. The panel may have minded only the green.
5. **A plan can ask for the same useless study forever.** With (50.3, 0, 0) rejected and (52, 0, 0)
   accepted, the batch (50.2, 0, 0) waits on lighter. The plan asks for 0.40 and 1.00, and after a
   panel accepts both, it asks for them again. No trial above 0.30 can raise that limit.
6. **A plan doesn't count every referred batch.** With (51, 0, 0) and (50, 0, 1) accepted, the batch
   (50.8, 0, 0.8) is referred for its sum, but every direction has 0 `waiting`.
7. **A backlog that's too large can never be judged again.** 90,000 batches took a second. 200,000 got
   422 each time, with advice to ask for less, which the route has no way to do.

### Wording
README.md called it proved that a rejected error with no other direction to blame always sets
`fail_from`. The claim and the program also need the trial to test that direction. With (48, 0, 0)
and (50, -0.2, 0) accepted and (49, -0.3, 0) rejected, greener gets no `fail_from`. That refers a
batch and doesn't scrap it, and agrees with NOTES.md, so it's README.md that is corrected.

## 2027-01-09, of 94039e0
**One small bug was found.** This review looked where the one above didn't. Readings and standards
are as there.

### The bug
1. **`POST /password` takes a member's own name in forms that joining refuses.**
   - Input: invite `Ann Kowalski`, and join with any good password. Then send `POST /password` with
     `"new_password": "Ann Kowalski "`, which ends in a space.
   - Right answer: 400, and the old password stays. README.md says that a new password "meets the
     rules for joining", and NOTES.md gives one rule for both. Joining with that same password gets
     400, "the password can't be the name that you sign in with".
   - What it did: 200, and that password then logged in.
   - The same goes for a space before the name or a newline after it, for `Ida Strauss` as the
     password of `Ida Strauß`, and for `İPEK YILMAZ` as that of `İpek Yılmaz`. The exact name gets
     400 on both routes.

### What was tried, on the built server
- 35 passwords on both joining and changing, and 44 odd names through inviting, joining, logging in,
  roles and seating. One `Idempotency-Key` reused across logins, logouts and changes of password.
  100 people joining at once. Nine restarts with new, used, invalid and missing heads.
- Upgrades from four earlier builds, back to the first saved layout, each killed with 15 studies
  open. The data read as before, and each study then took a new judge and closed. Rolling back was
  refused wherever the earlier build couldn't hold the data.
- A disk that filled before a closing, and then had room again. 30 flipped bits in the data, and its
  folder replaced while in use. Nothing that had been confirmed was silently lost.
- Paging through 300 versions, studies and sheets, with another caller's or list's cursor, and while
  batches were being decided. Three colors of 10,000 conflicting trials, whose closings each took
  under 10 ms.
- In a scene that isn't committed: a study left open for a month, and a clock set back a year.

### For the owner to decide
Each of these could hurt a user, and isn't listed above. The worst comes first.

1. **A rejection that two errors could explain together is blamed on one.** With (50.5, 0, 0) and
   (50, 0, 1) accepted and (50.6, 0, 1) rejected, the batch (50.6, 0, 0) fails as lighter. That trial
   was also at its full limit for yellower, and by the service's own sum errors add up. No panel
   rejected lightness alone, and a failed batch gets no other viewing.
2. **A mistyped trial can't be taken back once its study closes.** With 4.95 entered for an L* of
   49.5, and the card accepted, the batch (10, 0, 0) passed automatically. Nothing warns of a trial
   that's 45 off. In the other direction, one rejection of (50.01, 0, 0) dropped lighter's limit from
   2.00 to 0, and 20 acceptances of that reading didn't raise it.
3. **A replaced head can keep a way into the lab.** The head invited `spare`, joined as it and made it
   `lab`. After a new head took over, `spare` read a new study's key and canceled the study. No route
   lists the members, so the new head can only demote an account whose name they already know.
4. **Closing a little early can throw away a whole study.** Three of five judges had finished, one of
   them erratic, and the other two had one card left each. Closing made the study inconclusive for
   good, and the next answer got 409. Should closing be refused while unfinished judges could save it?
5. **A retry is only safe for a day,** which README.md doesn't say. A batch sent again with its
   `Idempotency-Key` got the first reply after 23 hours, and became a second batch after 25.
