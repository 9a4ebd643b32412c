# Reviews

## 2027-01-09, of 7384b4f
**No bug was found.** Readings below are (L*, a*, b*), and each standard is (50, 0, 0).

### What was tried, on the built server
- 500 random colors, each through three rounds of plan, study, close and judge again. Differences,
  limits, verdicts and targets all matched a separate model, written from README.md's and NOTES.md's
  rules. The standards included grays, the edge at C* 5, and the corners of the range.
- Odd names, numbers, fields and cursors. Strangers and panelists on the lab's routes. Another
  member's `Idempotency-Key`. A lab member demoted halfway through sending a study that seats them.
  Heads replaced during a study. Whether a code or its place hints at its card, over 1,500 studies.
- 220 racing requests to add judges, and eight racing closings. A kill as 100 judges answered, which
  lost none of 11,563 confirmed answers. A second server on the data, data cut short, and a link to it.
- 100 trials with 100 judges, a color with 10,000 trials, backlogs of up to 200,000 batches, an
  upgrade from the build before the last ticket, and README.md's two scripts.

### For the owner to decide
Each of these follows the written rules, but could hurt a user. The worst comes first.

1. **Someone who has read a study's key can still judge it, across the upgrade.** This is the open
   question in NOTES.md, and its remedy doesn't always work. On the earlier build, lee read an open
   study's key, was made a panelist, and was seated on a second study. After the upgrade, making lee
   `lab` got 409 `on_panel`, and adding lee to the first study got 200. The remedy did work for
   someone on no open panel.
2. **A judge who later joins the lab can work out the others' votes.** ann rejected a trial that bob
   and cyd accepted. Once the study had closed and she was made `lab`, she could read both her own
   sheet and the tally of 2 to 1. NOTES.md only owns up to unanimous tallies. Should the tallies be
   kept from a study's own judges?
3. **Judges who accept every card are kept.** Three of them accepted (90, 0, 0), and a batch that's
   40 lighter then passed automatically. No card is there to catch a judge who isn't looking.
4. **A trace can get the wrong direction blamed.** With (49.5, 0, 0) accepted and (49, -0.57, 0)
   rejected, the batch (49, 0, 0) fails as darker. The panel may have minded only the green.
5. **A plan can ask for the same useless study forever.** With (50.3, 0, 0) rejected and (52, 0, 0)
   accepted, the batch (50.2, 0, 0) waits on lighter. The plan asks for 0.40 and 1.00, and after a
   panel accepts both, it asks for them again. No trial above 0.30 can raise that limit.
6. **A plan doesn't count every referred batch.** With (51, 0, 0) and (50, 0, 1) accepted, the batch
   (50.8, 0, 0.8) is referred for its sum, but every direction has 0 `waiting`.
7. **A backlog that's too large can never be judged again.** 90,000 batches took a second. 200,000 got
   422 each time, with advice to ask for less, which the route has no way to do.

### Wording
README.md called it proved that a rejected error with no other direction to blame always sets
`fail_from`. The claim and the program also need the trial to test that direction. With (48, 0, 0)
and (50, -0.2, 0) accepted and (49, -0.3, 0) rejected, greener gets no `fail_from`. That refers a
batch and doesn't scrap it, and agrees with NOTES.md, so it's README.md that is corrected.
