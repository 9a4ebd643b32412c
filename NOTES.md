# Notes

## Open questions
- **What counts as testing a direction?** Real trials are off in several directions at once. A
  trial tests each direction that makes up at least half of its distance from the standard, so a
  trial that's much darker and a trace greener doesn't test greener.
- **Is there an allowance for instrument noise?** None, since the spec says "never": 0.01 in an
  untested direction refers a batch. A lab that wants few referrals has to test all six directions.
- **Can a batch fail while it also differs in an untested direction?** The spec says that such a
  batch is referred, so it is, however far off it is in a tested one.
- **What if a later panel disagrees with an earlier one?** Both count, and the disputed range is
  referred. To start afresh, the lab enters the color again.
- **Is a judge who accepts every pair erratic?** No. They're consistent, so they keep their vote.

## Rules that must always hold
1. A batch that differs in a direction the panel never tested is referred, and never passed
   automatically.
2. Nothing passes automatically that's as far off as a trial the panel didn't accept, and no trial
   that the panel didn't reject would fail.
3. A judge has one vote on each trial, however often they saw it, and an erratic judge has none.
4. Every verdict names the exact tolerance version that produced it, and neither is ever rewritten.
5. Judging is blind: a panelist can't learn from the service what's behind a code.
6. Judging is private: nobody else is shown a panelist's answers, or can give or change them.
