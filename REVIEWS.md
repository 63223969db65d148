# Reviews

The bugs below have since been mended, and README.md has what the owner decided.

## 2027-01-09, at 5214950

One more bug, a false diagnosis on a rung that the page makes itself. The code hasn't changed since the review below, so its two bugs stand.

### Bugs

**1. On some top rungs, nearly any wrong answer is blamed on two slips that don't give it.**

- *Input:* `(4x - 1)^6` is one of the Chain rule's easy questions, and I asked it as my own. Answer `6(4x - 1)^5`, and climb the ladder. On my 76th ladder, rung 4 was `e^(((4x - 1)^6 + cos(x))/(x + 3))`, which can also be asked as an expression of your own. Answer it with one sign wrong, the one before the last cos(x):

      e^(((4x - 1)^6 + cos(x))/(x + 3)) ((24(4x - 1)^5 - sin(x))(x + 3) - (4x - 1)^6 + cos(x))/(x + 3)^2

- *Right answer:* "no usual slip explains it", with "Take it apart", no dot lost and the ladder still on rung 4. SPEC.md gives a diagnosis "only when that faulty rule reproduces his answer".
- *The page:* "Two slips explain it", which are "Inner derivative put inside" at (4x − 1)⁶ and at the whole rung. It says that the replay, `e^(((6144 - sin(x))(x + 3) - (4x - 1)^6 - cos(x))/(x + 3)^2)`, "equals your answer". But at 0.7, the x that it quotes, the answer is 1,449,020 and the replay is about 10^720. At 0 the answer is negative, which that replay never is. The slip is counted twice, the Chain rule loses a dot, the ladder goes back to rung 1 under that fault, and a second ladder starts. "Take it apart" isn't offered.
- *Other answers* get the very same diagnosis, such as the right one with 10 for 24, and even x times the question. For a shorter case, ask `e^((4x - 1)^6/(x + 3))` and answer `x e^((4x - 1)^6/(x + 3))`.
- *A wrong answer can be marked right, too.* For `e^(((3x + 5)^6 + cos(x))/(x + 4))`, give the derivative with `3x - 5` for `3x + 5` in e's exponent alone. It "equals the derivative at all 22 points compared", though at −1.6 it's about 10^160298 and the slope is 0.42.

It's rare, since it showed on one of some 18,000 generated questions and rungs. But of 324 rungs of this shape, 30 gave a false diagnosis to most of the wrong answers that I tried. It differs from bug 1 below in that the points don't miss anything: the page quotes one at which the answer and the replay are far apart. README.md does say that a value too large to work out counts as undefined, but not that a diagnosis can be false for that reason.

### For the owner to decide

- **A phone can hide the end of a long question.** At 360 pixels wide, the rung `x^4 ln(2x + 5) + x cos(x) - 7 + x^2 + 7x + 6x` seems to end in "+ x² + 7". It scrolls sideways, but the missing "]" is the only sign of that. It happens on the top rung when the piece is a whole hard question, such as `4x^5 - (3x^2 - 6 sin(x))`, and didn't on any of 300 top rungs from random slips. Should a question wrap at its plus signs, as an answer does?
- **The textbook answer for the cube root of a negative isn't accepted.** For `cbrt(-x^2 - 1)`, `-2x/3 (-x^2 - 1)^(-2/3)` is "undefined almost everywhere". README.md allows that, and the record doesn't change, but nothing says that a negative number has only whole powers here. Should the advice suggest `cbrt`?

### What I tried

The last review went through what's due, so I looked at the rungs, at what the page shows, and at old records. Only the first of these found a bug.

- About 116,000 spoiled answers to generated questions, their rungs and 65 expressions that overflow or vanish. Each diagnosis and each "Right" was checked at 60 digits with mpmath. This and the next ran on a native build of the marking code, and I saw the cases that are quoted above on the released page in Chromium.
- 9,100 right answers to 2,100 questions and rungs, as SymPy expands, factors and rewrites them. All were right, and so were the 10,400 lines of their worked solutions.
- The curves, axis labels and quoted values of 110 graphs, against mpmath. I read the Rulebook's formulas too, and gave about 100 answers by hand, with huge, tiny and decimal constants.
- 120 records that were made by playing four earlier versions of the page. Each opened with the same question, verdict, ladder, dots and record.
- Double clicks on "Check", "Leave this ladder", "I don't know" and four other buttons at three widths, a held Enter, blocked storage, erasing while another tab is open, and sorting a record of over 100 answers.

## 2027-01-09, at d5cae38

Two bugs, both in marking. I found none in the question that comes back.

### Bugs

**1. A forgotten inner derivative is marked right, if the question does its changing far from 0.**

- *Input:* ask `tanh(2x - 100)` as an expression of your own, and answer `1 - tanh^2(2x - 100)`.
- *Right answer:* wrong, with "Inner derivative forgotten". It's half the derivative at every x, so 1 for 2 at x = 50, and SPEC.md names this very fault. The page says so for the same function typed as `sech^2(2x - 100)`, and for the same slip on `tanh(2x - 10)`.
- *The page:* "Right. It equals the derivative at all 126 points compared", above "It can also be written 2 sech²(2x − 100)". `tanh^2(2x - 100) - 1`, which has the wrong sign too, is also right. So is the same slip on `tanh(3x - 90)`, `tanh(5(x - 30))` and `tanh(10x - 200)`.
- *It gives a false diagnosis too,* which SPEC.md rules out. For `ln(cosh(2x - 100))`, the upside-down `cosh(2x - 100)/sinh(2x - 100)` gets "Inner derivative forgotten", which is counted and drilled. The page says that the replay, sinh(2x − 100)/cosh(2x − 100), "equals your answer". At x = 50.25 they're 0.46 and 2.16. With a 2 in front, that answer is marked right.

README.md warns of an answer that's only wrong "between two points". But these are wrong everywhere, and plainly so well inside ±100, where the points are meant to follow the question.

**2. `3/2sqrt(x)` is marked and blamed, instead of getting "Did you mean", if another term starts with a fraction.**

- *Input:* for `x^(-(1/3)) + 3 sqrt(x)`, which Powers and roots generates, answer `-1/3 x^(-4/3) + 3/2sqrt(x)`.
- *Right answer:* "Did you mean", and no change to the record. README.md says that an answer isn't marked if it "would be right with brackets that were probably meant", and its first example is `1/2sqrt(x)`. This one is right with `3/(2sqrt(x))`, and does get the advice if its first term is typed `-1/3*x^(-4/3)`.
- *The page:* marks it wrong, counts "Exponent not lowered" at √x, and starts a ladder for it. `3/2 x^(1/2) + 1/2sqrt(x)` for `x^(3/2) + sqrt(x)` goes the same way. So does `1/2sqrt(x) sin(x) + sqrt(x) cos(x)`, with no other fraction, for the generated `sqrt(x) sin(x)`.

This is the smaller bug, since the preview shows how the answer is being read.

### For the owner to decide

Each is a gap that README.md or the last closing note names. I tried it, and it could hurt someone.

- **An earlier page can set the whole record aside.** If the page from before this ticket opens a record that was saved while "The one you missed" was showing, it starts afresh, and after one move today's page has no answers either. The old text is under `derivatives.unread`, but no button brings it back. A tab of that page that was already open keeps the record, and drops what's due. Does a rollback or a stale copy matter?
- **An expression that only changes beyond ±100 can be asked, and then passes wrong answers.** `tanh^2(x - 200) - 1` is right for `tanh(x - 200)`, and `-1` for `|x - 200|`. Should those be refused, as `e^(-(x - 200)^2)` is?
- **An answer that's undefined on half of the question's domain is right, with no remark,** as `2ln(x) + 2` is for `x ln(x^2)`. SPEC.md allows it. Should the page mention it?

### What I tried

- About 16,000 random moves on the built page in Chromium, with generated and random questions, searches, reloads and rule changes. What's due was checked against a separate model after each, and right answers came from a separate differentiator. Some 400 questions came back, each when it should, and no right answer was marked wrong.
- 2,400 generated questions, each with a ladder, and 9,000 random expressions, of which those that can be asked got their tidied derivative and two spoiled ones. Every tidied one was right. A spoiled one got past only beside a huge value or a slope of 0, and one was falsely diagnosed, on a tower of powers that nobody would ask.
- About 150 answers by hand, in odd notations and at the edges of "Did you mean" and "within about 1%".
- Double clicks on "Back to the question" and "Skip", two tabs answering at once, full storage, and saved text that's cut short. Nothing was counted twice, and nothing was lost without a notice.
- Expressions near the size limit, with long answers. The slowest verdict took 4 seconds, and the slowest "Slips tried" 6. A saved question reads back at 250 levels deep.
