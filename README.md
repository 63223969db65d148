# Derivatives Rule by Rule

This is a calculus drill for getting your hand differentiation back. It asks for a derivative, and you type it in any form. If you're wrong, it finds the rule that you got wrong and where you used it, and then drills that piece. It's a web page with no server, and it keeps your record in the browser.

## Starting it

You need Stet, and Node 22.15 or later. Run this, and open http://127.0.0.1:8080.

    stet run --watch

To put it on the web, run `stet release`. That writes the site to site/dist, which works in any folder.

## An example

Everyone's first question is x² sin(3x). Type this wrong answer, and press Enter.

    2x sin(3x) + x^2 cos(3x)

The page highlights sin(3x), says "One slip explains it", and names it "Inner derivative forgotten". It shows the faulty rule, which gives cos(u), beside the true one, which gives cos(u) u′. It also says "At x = 0.7, your answer is 0.96 and the true slope is 0.47."

Press **Try that piece alone** to start a *ladder* of four questions, which are its *rungs*. Answer the first with `3cos(3x)`, and press **Next rung**. The other three are drawn at random, so yours will differ from these.

| Rung | Question | A right answer |
|-|-|-|
| 1 | `sin(3x)` | `3cos(3x)` |
| 2 | `sin(3x) + 6x` | `3cos(3x) + 6` |
| 3 | `(sin(3x) + 6x)^3` | `3(sin(3x) + 6x)^2 (3cos(3x) + 6)` |
| 4 | `x^4 (sin(3x) + 6x)^3` | `4x^3 (sin(3x) + 6x)^3 + 3x^4 (sin(3x) + 6x)^2 (3cos(3x) + 6)` |

At the top, the Chain rule earns a *dot*, which is a point of its score. **Back to the question** then asks x² sin(3x) again, and `2x sin(3x) + 3x^2 cos(3x)` is right.

## Drilling

You can type `2x sin 3x`, `sec^2(x)`, `ln|x|`, `3x²` or `2**x * log(2)`, where `log` is the natural logarithm. A preview shows how your answer is being read.

When you're wrong, the page replays 42 faulty rules at each part of the question. One fault at one part is a *slip*, and the slips that give your answer are its *diagnosis*. Below the verdict are a graph, the worked solution, and every slip that was tried alone. If there's no diagnosis, **Take it apart** asks the question's parts one at a time, in *steps*, until the bad piece is found.

After the first question, the page makes them up. You can drill one rule, a mix that leans to your weak rules, or an expression of your own. The Rulebook lists every rule and fault.

## What's proved, and what's only tested

Answers are compared by their values at *sample points*. Two formulas *agree* if they're equal, apart from rounding, at every point where they and the question are defined, and there are at least six such points. Where either is too large to work out, their sizes mustn't be plainly different. **No proof says that formulas which agree are the same function.** "Limits" says what can get past.

These things are proved, for calls that return.

- **An unsimplified form is never penalized.** A readable answer is right exactly when it agrees with the derivative. It's only marked wrong if they differ at a point where both are defined. A right answer never costs a dot or adds a slip.
- **A wrong answer is marked.** One that differs at such a point is only let off if another reading of it is right, or if it has a decimal, is within about 1% and has no diagnosis. The reason that's given for not marking an answer is true.
- **An unmarked answer changes nothing,** whether or not it's readable. The record only changes when you answer an open question, or say yes to erasing it.
- **A diagnosis reproduces your answer.** Replaying its slips gives a formula that agrees with yours, which is checked on every call. Each slip is at a real part, and would spoil the answer by itself.
- **Every fault is tried wherever it would spoil the answer.** If your answer differs from the derivative, and one slip gives it, or any two, or one fault made three times, you get a diagnosis with no more slips than that, unless another reading is right.
- **The record agrees with the verdict.** A marked answer is counted once, and goes on top of the history. Only its likeliest diagnosis adds slips and costs dots. A dot is earned just for a generated question that's right first time, or for finishing a slip's ladder.
- **The piece is asked alone, and then nested.** Each slip's piece gets a ladder on its bottom rung, with the first slip's in front, and the other ladders wait as they were. Going on asks the front ladder's rung, and a right answer climbs just one. The bottom rung is the piece, and each other contains the one below.
- **Taking an answer apart only finds a piece that was wrong or unknown, and has no part left to ask.** It starts only from a wrong answer with no diagnosis, follows your replies as the rules below say, always ends, and marks no part twice. The found piece's ladder goes in front, on its bottom rung. No step earns a dot or climbs a rung, and stopping touches no ladder.
- **A question only comes back once it's missed and a ladder for it is finished, and then just once.** It comes when no ladder is waiting, and before any new question, unless you choose a rule or the mix. Which questions fall due, in what order, and when each stops being due are proved too.
- **A formula is laid out as the one that's marked,** with the brackets and multiplication signs that it needs, whatever is highlighted.
- **Every question gets the fixed sample points.** The other points never get an expression of your own refused when the fixed ones alone would do.

These things are only tested.

- **The mathematics is only tested.** That covers reading the text and choosing its other readings, working out values and sizes, the allowance for rounding, and how far decimals could move an answer. It also covers the derivative, which is checked against measured slopes, tidying it, and choosing the sample points that follow the question.
- **The faults are only tested.** Tests check which can be made where, that each replay makes its own fault at just its own part, which rule each belongs to, and which diagnosis is likeliest.
- **The choice of questions is only tested.** Tests check which new question is drawn, that each rung can be marked and would show the error, and which parts get no step because they're plain constants or can't be marked. That a step points to its own part is checked at every step.
- **The page and its saving are only tested.** Tests check that a layout is drawn rightly as MathML, that a highlight covers just its part, what each button does, and that an unreadable expression of your own changes nothing. They check that a reload loses nothing, that an earlier page's record opens whole, and that two tabs can't both answer one question. test/colors.py checks that highlights, dots and the graph's keys can be seen in light, dark and high contrast, though not what color they are.

## The rules

SPEC.md is a short brief, and these rules settle what it leaves open.

### Reading an answer

- **An answer that only lacks brackets gets "Did you mean",** and isn't marked, even if that gives the answer away. `1/2sqrt(x)`, `e^2x`, `cos x/2` and `2√3x` can all get it. Any other doubtful form, such as `1e-3` or `1/1+x^2`, is marked and diagnosed as it's previewed.
- **A divisor without brackets is just its first factor.** If that's wrong, every divisor is tried with all the factors that follow it with no sign. Then one pair of brackets is tried round the first two or more factors after each `/` in turn, with or without `*` between them, and never past the next `/`. So `1/2*sqrt(x)` gets "Did you mean" for `sqrt(x)`. That pair is never combined with other missing brackets.
- **A root or logarithm without brackets runs to the first x,** so `3/(2√3x)` is right for `sqrt(3x)`. If that's wrong, it's tried with just the number after it, which may be e or π. An answer's first three are tried each way by themselves, and any others all together.
- **A dot for times is unreadable.** A number can't start with a point after a closing bracket or bar, a raised exponent, x, e or π. So `cos(x^2).2x` gets advice, but `.5x` and `x*.5` are read.

### Marking it

- **An answer is marked where both it and the question are defined,** with no remark about the rest. So `2ln(x) + 2` is right for `x ln(x^2)`. If they share too few points, it gets advice and isn't marked. A negative number has only whole powers, so `(-8)^(1/3)` is undefined, and `cbrt(-8)` is −2.
- **A rounded decimal gets advice and isn't marked,** as in `0.693 * 2^x`, unless slips give that very answer. It has to be within 1.2% at three quarters of the points that are compared. At the others, such as near a zero or a pole, the gap may be as large as changing each decimal by 1.2% could make it, and no larger.
- **A value that's too large to work out still has a size,** which has no sign. Where one of two formulas can't be worked out, they don't agree if one is surely over 1% larger. An answer that's only wrong there gets advice, and isn't marked.
- **The likeliest diagnosis is highlighted and recorded,** and up to two others are named. If there's none, the page shows a point where the answer is wrong, blames no rule, and offers to take it apart.
- **A constant is only in doubt as a term or a factor.** That includes the top or bottom of a fraction and what follows a minus sign, and not a whole argument, base or exponent. Differentiating one is a fault of Sums and constants. It's tried at each such function or power, as if its argument or base were x, so `ln(5)` gives 1/5, and the true rules carry that outwards. Any other one slip is taken to be likelier. The constant is then asked alone, where 0 is right.

### The sample points

One question always gets the same points. Of these, 66 are fixed from about −18 to 18, and 48 more are near 0. Only five are round numbers, so a wave such as sin(100πx) can't vanish at all that are compared. The rest follow the question.

- **Each *stretch* where the question is defined gets twelve,** of which the outer two are within 0.05 of its ends. The page looks from −100 to 100, in steps of 0.18. A corner, where what's inside `|…|` or `cbrt` changes sign, starts a new stretch. If there are more than eight, up to eight stand for them: the first, the last and the widest on each side of the corners.
- **An x that hardly shows at those points gets twelve more** where it does.
- **A rise gets twelve more,** as in `tanh(2x - 100)`. That's for an exponent, or the argument of sinh, cosh, tanh or sech, that's between −10 and 10 at fewer than six points. They go on the widest stretch where it is.

### Ladders and dots

- **A slip on a rung starts that piece's ladder from the bottom.** Any other ladder waits at its rung, until it's finished or left. A rung whose solution was shown still has to be answered.
- **The error that started a ladder is marked wrong on each rung.** A rung is only used if a hundredth of the error would show on it. If none that's tried will do, the rung doubles the one below, which can only hide an error as small as rounding in the piece itself. For a found piece, the errors tried are your own wrong answer, a slope that's 1 too large, each x held still, and the wrong sign on either side of each corner.
- **A found piece's ladder names no fault.** Finishing it counts as a ladder climbed, and earns no dot. If the piece has a ladder already, that goes to the front and to its bottom rung, and keeps its fault and its dot. It keeps its rungs too, unless one would hide such an error.
- **Each rule has up to five dots,** which set how hard its generated questions are. It earns one for such a question that's right first time, and one for a finished ladder that its slip started. A diagnosed answer costs one from each rule that it slipped on. Skipping or showing a solution isn't recorded.

### Taking an answer apart

This is a *search*, whose *suspect* is at first the whole question. The suspect's parts, one level down, are asked from left to right and top before bottom, so those of a + b + c are a + b and c. Each step is marked, counted and listed like any answer. It has no "Try again", and until the search ends, no solution or list of slips.

- **A right answer** leads to the suspect's next part.
- **A wrong answer with no diagnosis** makes that part the suspect, and drops the old suspect's other parts. So does "I don't know", which isn't recorded.
- **A diagnosed answer** ends the search, and its slip is recorded and drilled as that step's.
- **"Stop", choosing a rule or asking your own expression** ends the search too.
- **Some parts get no step.** They are a bare x, one that you've got right anywhere in this search, and one that shares fewer than ten sample points with its derivative. A constant only gets one if it's a term or a factor, and holds a function or a power.
- **The suspect is found as soon as it has no part left to ask.** So the last step's verdict is shown with the found piece, whose ladder has already started.

### The one you missed

Finishing a ladder makes the question that started it *due*, whether it was generated or your own. After a search, that's the whole question, and not the step. It's asked again under "The one you missed", and is treated like any other, except that a right answer earns no dot. If you miss it again, its new ladder brings it back again.

- **Going on asks any waiting ladder first, then what's due, and only then a new question.** So an answer with two slips comes back once, after both ladders, if you finished either that brings it back. Several come in the order that they fell due. The button then says "Back to the question", though "Skip", "Stop" and "Leave this ladder" keep their names.
- **It stops being due** when it has come back and you get a verdict, skip it or show its solution. Choosing a rule, the mix or an expression of your own only puts it off until you next go on, even if that's the very same expression.
- **A ladder that's restarted** brings back its own question, and then any other that restarted it. No ladder brings back its own piece, or a rung, even one that you took apart. One that you leave brings back nothing.

### The screen

- **The graph shows where the question is defined near 0.** If it's hardly defined there, it shows the widest stretch, or the 16 units of that which are nearest 0. For a wrong answer it widens to take in the quoted x, or moves there if it would then be over 16 units wide. It says so if your curve is wholly above or below the picture. A sample point gets no dot if that would crowd another.
- **A formula that doesn't fit wraps at its outermost plus and minus signs,** even inside a highlight. The question first shrinks, as far as it stays easy to read. A term is never broken, so a formula with one that's still too wide scrolls sideways, and says "Scroll for more".

### Saving

- **A half-typed answer isn't saved.** It lasts while you look at the other screens, but a reload or a new question loses it.
- **A saved answer is marked again when the page opens.** If an update leaves it with no verdict, the worked solution is shown, unless a search is going on. If it gets another verdict, that's shown, and starts no ladder. Neither changes the record or a search.
- **If the saved record can't be read, the drill starts afresh.** It says so above the first question until a move is saved, and that save keeps the old text under `derivatives.unread`. An earlier page may set a later page's record aside in this way.
- **A ladder from before questions came back brings nothing back,** until another question restarts it. A search from then does bring back its question, unless that's the rung that the front ladder is waiting at.

## Limits

- **An answer** can be 600 bytes long and 60 levels deep.
- **An expression of your own** can have 30 parts in 12 levels. It has to be defined on a stretch at least 0.2 wide from −100 to 100, though a narrower one will do if it happens to be found. Where its value is too large to work out, it counts as undefined. It's refused if it has no x, or if an x in it makes no difference that rounding wouldn't hide, as in `x^0`, `e^(-(x - 200)^2)` or `e^x + ln(x - 50)`.
- **A rung** has no limit on its size, so each time that a whole top rung is found, its ladder's top rung is larger still.
- **The record** lists the latest 100 answers, and counts them all. Any number of questions can be due.
- **A wrong answer is marked right if it only goes wrong beyond ±100, between two points, or by less than rounding.** So `|x - 200|` may pass wrong answers. Far from 0, two points can be nearly 30 apart. That leaves room for a rise where no exponent is near 0, as at 50 in `ln(e^(3x) + e^150)`, for an exponent's second rise, or for one that's only in the answer.
- **The size of a huge value** is followed through sums, products, quotients, whole powers, sinh and cosh. It isn't followed through terms that may cancel, a root or another function of such a value, or an exponent that's too large itself. Such a point is passed over, as if the formula were undefined there.
- **A worked solution's answer may be left unmarked if it overflows,** as the one for `|(10x + 200)^100|` is.
- **A saved question or ladder isn't checked again.** So an earlier page's rungs may hide their slip, and a question that's edited by hand may not be drawn.
- **The page has only been tried in Chromium,** and Stet's pages are experimental. It draws formulas as MathML, in whatever math font the device has.

## Working on it

    stet prove           # proves the claims
    stet test            # runs the tests, of which the page's need Chromium
    stet test --scripts  # also checks the colors, with Python 3.10 or later

The code is in site/src. math/ reads, evaluates, compares, differentiates, tidies and lays out expressions. drill/ has the faults, the diagnosis, the questions, the search, the ladders and the record. Neither knows about the page. state.stet saves the session, and views/ draws it. Most tests sit beside the file that they test, and the rest are named for their subject.

Every move goes through `Session.play`, in drill/session/play.stet, which has the claims on the record, the ladders, searches and what's due. drill/promises.stet and math/meaning.stet only define words for claims, and never run. Further claims say that the page saves only by a move or by erasing, and stop a new method from changing the record, the ladders or what's due. They wouldn't stop one from changing the question that's asked, or a step of a search.

The page uses Stet's look, icons, tabs, dialogs and data table. It leaves out code_view's field, since an answer is one line that Enter submits, and zoomable, since the graph is worked out for one scale. It leaves out shortcuts too, as Enter is the only key that the drill needs. The worked solution, the slips that were tried and a search's right answers are lists and not data tables, because their order is their meaning and their formulas have to wrap.
