# Reviews

## 2027-01-09, at d5cae38

Two bugs, both in marking. I found none in the question that comes back.

### Bugs

**1. A forgotten inner derivative is marked right, if the question does its changing far from 0.**

- *Input:* ask `tanh(2x - 100)` as an expression of your own, and answer `1 - tanh^2(2x - 100)`.
- *Right answer:* wrong, with "Inner derivative forgotten". It's half the derivative at every x, so 1 for 2 at x = 50, and SPEC.md names this very fault. The page says so for the same function typed as `sech^2(2x - 100)`, and for the same slip on `tanh(2x - 10)`.
- *The page:* "Right. It equals the derivative at all 126 points compared", above "It can also be written 2 sech²(2x − 100)". `tanh^2(2x - 100) - 1`, which has the wrong sign too, is also right. So is the same slip on `tanh(3x - 90)`, `tanh(5(x - 30))` and `tanh(10x - 200)`.
- *It gives a false diagnosis too,* which SPEC.md rules out. For `ln(cosh(2x - 100))`, the upside-down `cosh(2x - 100)/sinh(2x - 100)` gets "Inner derivative forgotten", which is counted and drilled. The page says that the replay, sinh(2x − 100)/cosh(2x − 100), "equals your answer". At x = 50.25 they're 0.46 and 2.16. With a 2 in front, that answer is marked right.

README.md warns of an answer that's only wrong "between two points". But these are wrong everywhere, and plainly so well inside ±100, where the points are meant to follow the question.

**2. `3/2sqrt(x)` is marked and blamed, instead of getting "Did you mean", if another term starts with a fraction.**

- *Input:* for `x^(-(1/3)) + 3 sqrt(x)`, which Powers and roots generates, answer `-1/3 x^(-4/3) + 3/2sqrt(x)`.
- *Right answer:* "Did you mean", and no change to the record. README.md says that an answer isn't marked if it "would be right with brackets that were probably meant", and its first example is `1/2sqrt(x)`. This one is right with `3/(2sqrt(x))`, and does get the advice if its first term is typed `-1/3*x^(-4/3)`.
- *The page:* marks it wrong, counts "Exponent not lowered" at √x, and starts a ladder for it. `3/2 x^(1/2) + 1/2sqrt(x)` for `x^(3/2) + sqrt(x)` goes the same way. So does `1/2sqrt(x) sin(x) + sqrt(x) cos(x)`, with no other fraction, for the generated `sqrt(x) sin(x)`.

This is the smaller bug, since the preview shows how the answer is being read.

### For the owner to decide

Each is a gap that README.md or the last closing note names. I tried it, and it could hurt someone.

- **An earlier page can set the whole record aside.** If the page from before this ticket opens a record that was saved while "The one you missed" was showing, it starts afresh, and after one move today's page has no answers either. The old text is under `derivatives.unread`, but no button brings it back. A tab of that page that was already open keeps the record, and drops what's due. Does a rollback or a stale copy matter?
- **An expression that only changes beyond ±100 can be asked, and then passes wrong answers.** `tanh^2(x - 200) - 1` is right for `tanh(x - 200)`, and `-1` for `|x - 200|`. Should those be refused, as `e^(-(x - 200)^2)` is?
- **An answer that's undefined on half of the question's domain is right, with no remark,** as `2ln(x) + 2` is for `x ln(x^2)`. SPEC.md allows it. Should the page mention it?

### What I tried

- About 16,000 random moves on the built page in Chromium, with generated and random questions, searches, reloads and rule changes. What's due was checked against a separate model after each, and right answers came from a separate differentiator. Some 400 questions came back, each when it should, and no right answer was marked wrong.
- 2,400 generated questions, each with a ladder, and 9,000 random expressions, of which those that can be asked got their tidied derivative and two spoiled ones. Every tidied one was right. A spoiled one got past only beside a huge value or a slope of 0, and one was falsely diagnosed, on a tower of powers that nobody would ask.
- About 150 answers by hand, in odd notations and at the edges of "Did you mean" and "within about 1%".
- Double clicks on "Back to the question" and "Skip", two tabs answering at once, full storage, and saved text that's cut short. Nothing was counted twice, and nothing was lost without a notice.
- Expressions near the size limit, with long answers. The slowest verdict took 4 seconds, and the slowest "Slips tried" 6. A saved question reads back at 250 levels deep.
