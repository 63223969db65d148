# Derivatives Rule by Rule

A calculus drill that finds where a wrong derivative went wrong. It's a web page with no server, written in Stet, whose pages are experimental. It has only been tried in Chromium, and draws its formulas as MathML in whatever math font the device has.

    stet run --watch     # serves it at http://127.0.0.1:8080
    stet prove           # proves the claims
    stet test            # runs the tests, of which the page's need Chromium and Node 22.15 or later
    stet test --scripts  # also checks the colors, with Python 3.10 or later and Chromium
    stet release         # writes the site to site/dist, which works in any folder

## Using it

Type the derivative and press Enter. Any ordinary form will do, such as `2x sin 3x`, `sec^2(x)`, `ln|x|`, `3x²` or `2**x * log(2)`, and a preview shows how it's being read. `log` is the natural logarithm.

If the answer is wrong, the page replays 42 faulty rules at each part of the question. It tries each alone, then any two, and then one fault made three times. A match is highlighted, with the faulty rule beside the true one. That piece then starts a *ladder*: it's asked alone, and then inside three larger and larger expressions. Below the verdict are a graph, the worked solution, and every slip that was tried alone.

If no slip explains it, **Take it apart** asks the question's parts, one at a time, until the bad one turns up. That piece starts a ladder too.

Once you've finished a ladder, **Back to the question** asks the one that you missed again.

You can drill one rule, a mix that leans to your weak ones, or an expression of your own. The Rulebook has every rule and fault. Your record is kept in the browser.

## The rules that it keeps

Answers are compared at a set of *sample points*. Below, two formulas *agree* if they're equal, apart from rounding, at every point where they and the question are defined, and there are at least six such points. Where either is too large to work out, their sizes mustn't be plainly different. **No proof says that formulas which agree are the same function,** and "The sample points" says what can get past.

A *slip* is one fault at one part of a question, and a *diagnosis* is the slips that explain an answer. A *rung* is one of a ladder's four questions, a *step* is a part that's asked while taking an answer apart, and *dots* are each rule's score.

| Rule | Proved | Only tested |
|-|-|-|
| **An unsimplified form is never penalized.** | A readable answer is right exactly when it agrees with the derivative. It's only marked wrong if there's a point where both are defined and they differ. A right answer never costs a dot or adds a slip. | Reading the text, working out values and sizes, and the allowance for rounding. The derivative itself, which is checked against measured slopes. |
| **A wrong answer is marked.** | An answer that differs from the derivative at a point where both can be worked out is let off in just two cases: another reading of it is right, or it has a decimal, is within about 1% and has no diagnosis. The reason that's given for not marking an answer is true of it. | Which other readings are tried. How far an answer's decimals could move it. |
| **A diagnosis is given only when it reproduces the answer.** | Replaying its slips gives a formula that agrees with the answer, which is checked on every call. Each slip is at a real part of the question, and would spoil the answer by itself. | That the replay makes the fault that it's named for, at that part alone. |
| **Likely faults are tried at each part.** | Every fault is tried wherever it would spoil the answer. If one slip gives the answer, or any two, or one fault made three times, there's a diagnosis with no more slips than that. A wrong answer is marked with it, unless another reading is right. | Which faults can be made where, and which diagnosis is the likeliest. |
| **The record agrees with the verdict.** | A marked answer is counted once, with the verdict that it got, and goes on top of the history. Only the likeliest diagnosis adds slips and costs dots, so an answer with none blames no rule. A dot is earned just for a generated question that's right first time, or for finishing a slip's ladder. | Which rule each fault belongs to. |
| **The piece is asked alone, and then nested.** | After a diagnosis, each slip's piece has a ladder on its bottom rung, ahead of the other ladders, which wait as they were. The first slip's is in front. Going on asks the front ladder's rung, and a right answer climbs just one. The bottom rung is the piece, and each of the other three contains the one below. | That each rung can be marked, and that the fault would show on it. Which new question is drawn. |
| **Taking an answer apart only finds a piece that was wrong or unknown, and whose parts were right.** | It starts only from a wrong answer with no diagnosis, and follows your replies as the next section's table says. A piece is found exactly when it has no part left to ask. Its ladder then goes in front, on its bottom rung. No step earns a dot or climbs a rung, and stopping touches no ladder. | Which parts are left out as plain constants, or because they can't be marked alone. That an error in the piece shows on each rung. That a step points to its own part of the question is checked at every step. |
| **Taking an answer apart always ends, and marks no part twice.** | Each reply ends it, narrows it to a smaller part, or leaves fewer parts to ask. A step is never a part that was right, is smaller than every part that was wrong, and can't be tried again. | |
| **A question only comes back once it's missed and a ladder for it is finished, and then just once.** | A ladder remembers each whole question that started or restarted it, except a rung or its own piece. Finishing it makes those *due*, after any that are due already, and nothing else makes one due. Only a due question comes back, and only when no ladder is waiting. It stays due until it has come back and is marked, skipped or shown. | |
| **No new question is drawn while one is due,** unless you choose a rule or the mix. | All of that. With no ladder waiting, going on asks the first that's due. | |
| **The formula that's drawn is the one that's marked.** | A formula is laid out with the brackets and multiplication signs that it needs, whatever is highlighted. | Turning the layout into MathML, and that a highlight covers just its part. That a tidied form, as in a worked solution, has the same values. |
| **Unreadable input changes nothing.** | An unreadable answer changes nothing, and nor does any other that isn't marked. The record changes only when you answer an open question, or say yes to erasing it. | That an unreadable expression of your own changes nothing. |

**The page and its saving are only tested,** for all of these rules. That includes what it shows and highlights, what each button does, that a reload loses nothing, that an earlier page's record opens whole, and that two tabs can't both answer one question. test/colors.py checks that the highlights, the dots and the graph's keys can be seen in light, dark and high contrast, though not what color they are. A saved question isn't checked again, so one that's edited by hand may not be drawn.

The rules about the record, the ladders, taking apart and what's due are claimed on `Session.play`, which makes every move, and they hold for calls that return. Further claims say that the page saves only by a move or by erasing, and stop a new method from changing the record, the ladders or what's due. They wouldn't stop one from changing the question that's asked, or a step of taking it apart.

## Taking an answer apart

Taking an answer apart is a *search* for the bad piece. The *suspect* is at first the whole question. Its parts, one level down, are asked alone, from left to right and top before bottom, so the parts of a + b + c are a + b and c. Each step is marked, counted and listed like any answer, but a right one earns no dot and climbs no rung.

| At a step | What follows |
|-|-|
| Right | The suspect's next part. |
| Wrong with no diagnosis, or "I don't know", which isn't recorded | That part becomes the suspect, and the old suspect's other parts are dropped. |
| Wrong with a diagnosis | The search ends, and the slip is recorded and drilled as that step's. |
| "Stop", choosing a rule, or an expression of your own | The search ends, and no ladder is started or lost. |

- **Some parts are left out:** a bare x, one that you've got right in this search, wherever it stood, and one that can't be marked alone, which means that it and its derivative share fewer than ten sample points. So is a constant, unless it holds a function or a power and is a term or a factor. As for slips, that includes the top or bottom of a fraction and what follows a minus sign, and not an argument, a base or an exponent.
- **A step has no "Try again",** and until the search ends, no solution or list of slips.
- **The suspect is *found*** as soon as it has no part left to ask. So the last step's verdict is shown with the found piece, whose ladder has already started. No fault is named.
- **A found piece's ladder** goes in front of the others. Finishing it counts as a ladder climbed, and earns no dot. If the piece has a ladder already, that one goes to the front and back to its bottom rung, and keeps its fault and its dot.
- **An error in the piece shows on every rung.** The errors that are tried are your own wrong answer for it, a slope that's 1 too large, each x held still, and the wrong sign on either side of each corner. If the terms that are tried would all hide one, the rung doubles the one below instead. A ladder that the piece already had keeps its rungs, unless one of them would hide such an error, and then it gets new ones.

## The one you missed

Finishing a ladder makes the question that started it *due*, whether it was generated or your own. If the ladder came from taking an answer apart, that's the whole question, and not the step. It's asked again under "The one you missed", and is marked, listed and taken apart like any other. If you miss it again, its new ladder brings it back again.

- **Going on asks any waiting ladder first, then what's due, and only then a new question.** So an answer with two slips comes back once, after both ladders, if you finished either that brings it back. Several come in the order that they fell due, each once.
- **The button that goes on says "Back to the question"** when that's where it leads. "Skip", "Stop" and "Leave this ladder" may lead there too, and keep their names.
- **It stops being due** when it has come back and your answer is marked, or you skip it or show its solution. Choosing a rule, the mix or an expression of your own only puts it off until you next go on, even if that's the very same expression.
- **A right answer to it earns no dot,** since it isn't right first time.
- **A ladder doesn't bring back** its own piece, or a rung that you missed, even if you took it apart. One that you leave brings back nothing.
- **A ladder that's sent back to its bottom rung** still brings back its question, and then any other that restarted it.
- **A ladder that an earlier page saved** brings nothing back, until another question restarts it. A search that such a page saved does bring back its question, unless that's the rung that the front ladder is waiting at.

## The sample points

The points follow the question, and one question always gets the same ones. The page looks from −100 to 100, in steps of 0.18, for the *stretches* where the question is defined. A corner, where what's inside `|…|` or `cbrt` changes sign, starts a new stretch. Each stretch gets twelve points, of which the outer two are within 0.05 of its ends. If there are more than eight stretches, up to eight stand for them: the first, the last and the widest on each side of the corners. An x that hardly shows at those points gets twelve more where it does. So does an exponent, or the argument of sinh, cosh, tanh or sech, that's between −10 and 10 at fewer than six points. Its twelve go on the widest stretch where it is, since that holds all the rise of a question such as `tanh(2x - 100)`. Every question also gets 66 fixed points from about −18 to 18 and 48 more near 0, which count wherever it's defined.

It's proved that every question gets the fixed points, and that the other points never get an expression of your own refused when the fixed ones alone would do. Finding the stretches and choosing the other points is only tested.

**A value that's too large to work out still has a size.** At a point where one of two formulas can't be worked out, they don't agree if one is surely over 1% larger than the other. That size has no sign. It's followed through sums, products, quotients, whole powers, sinh and cosh, but not through terms that may cancel, a root or another function of such a value, or an exponent that's too large itself. There the point is passed over, as one where the formula is undefined is.

Agreement at these points is strong evidence, and not a proof, that two functions are equal. An answer that only goes wrong beyond ±100, between two points, or by less than rounding, is marked right. So an expression that only changes beyond ±100, such as `|x - 200|`, may pass wrong answers. Far from 0 two points can be nearly 30 apart. That's room for a rise where no exponent is near 0, as at 50 in `ln(e^(3x) + e^150)`, for an exponent's second rise, or for one that's only in the answer. Only five of the points are round numbers, so that a wave such as sin(100πx) can't vanish at all that are compared.

## Where the brief was silent

- **Some readable answers aren't marked,** and get advice in place of a verdict. They are one that would be right with brackets that were probably meant (`1/2sqrt(x)`, `e^2x`, `cos x/2`, `2√3x`), one with a decimal that's within about 1% and that no slips give (`0.693 * 2^x`), one that shares too few points with the question, and one that's only wrong where the numbers are too large to work out.
- **A divisor without brackets** is just its first factor. If that's wrong, one pair of brackets is tried round the first two or more factors after each `/` in turn, whether or not they have `*` between them, and never past the next `/`. So `3/2 x^(1/2) + 1/2sqrt(x)` gets "Did you mean" for `x^(3/2) + sqrt(x)`, and so does `1/2*sqrt(x)` for `sqrt(x)`. An answer that needs two pairs, or one and other brackets too, is marked as it's read, unless it's right with every divisor taking all the factors that follow it with no sign.
- **A root or logarithm without brackets** takes what follows as far as the first x, so `3/(2√3x)` is right for `sqrt(3x)`. If that's wrong, it's also tried with just the number after it, which may be e or π. An answer's first three are tried each way by themselves, and any others all together.
- **Other doubtful forms,** such as `1e-3` and `1/1+x^2`, are marked and diagnosed as they're previewed. "Did you mean" may give the answer away.
- **A dot for times is unreadable.** A number can't start with a point after a closing bracket or bar, a raised exponent, x, e or π, so `cos(x^2).2x` gets advice. `.5x` and `x*.5` are read.
- **Within about 1%** means within 1.2% at three quarters of the points that are compared. Near a zero or a pole a rounded decimal can be further off than that, so at the other points the gap may be as large as changing each decimal by 1.2% could make it, and no larger.
- **An answer that's undefined on part of the question's domain** is marked on the rest, with no remark. So `2ln(x) + 2` is right for `x ln(x^2)`.
- **A negative number has only whole powers.** So `(-8)^(1/3)` is undefined, and `cbrt(-8)` is −2.
- **If different slips give the same answer,** the likeliest is highlighted and recorded, and up to two others are named. If none does, the page shows a point where the answer is wrong, blames no rule, and offers to take it apart.
- **Differentiating a constant** is a fault of Sums and constants. It's tried at each function or power with no x that's a term or a factor, even on top of a fraction or below it, and not at one that's a whole argument, base or exponent. That's differentiated as if its argument or base were x, so `ln(5)` gives 1/5, and the true rules carry that outwards. Any other one slip that gives the same answer is taken to be likelier. The constant is then asked alone, where 0 is right.
- **A slip on a ladder** starts that piece's ladder from the bottom. Any other ladder waits at its rung, until it's finished or left. A rung whose solution was shown still has to be answered.
- **The slip that started a ladder is marked wrong on each rung.** A rung is only used if a hundredth of the slip's error would show on it. If none that's tried will do, the rung doubles the one below, which can only hide a slip that's as small as rounding in the piece itself. A ladder that an earlier page saved keeps its rungs.
- **Each rule has up to five dots,** which set how hard its questions are. It earns one for a generated question that's right first time, and one for a finished ladder that one of its slips started. A diagnosed answer costs each rule that it slipped on one. Skipping or showing a solution isn't recorded.
- **An expression of your own can be asked** if it's defined on a stretch at least 0.2 wide from −100 to 100, and is within the limits below. A narrower stretch will do if it happens to be found. It's refused if it has no x, or if an x in it makes no difference there that rounding wouldn't hide, as in `x^0`, `e^(-(x - 200)^2)` or `e^x + ln(x - 50)`. Where its value is too large to work out, it counts as undefined.
- **The graph** shows where the question is defined near 0. If it's hardly defined there, the graph shows its widest stretch, or the 16 units of that which are nearest 0. For a wrong answer it widens to take in the x that's quoted, or moves there if it would then be over 16 units wide. It says so if your curve is wholly above or below the picture. A sample point gets no dot if that would crowd one that's drawn already.
- **A saved answer is marked again when the page opens.** If an update means that it gets no verdict, the worked solution is shown, unless a search is going on. If it gets another verdict, that's shown, and starts no ladder. Either way the record and any search stay as they were.
- **If the saved record can't be read,** the drill starts afresh, and says so above the first question until a move is saved. That save keeps the old text in the browser, under `derivatives.unread`.
- **An earlier page needn't read a later page's record,** and may set it aside as unreadable.
- **A formula that doesn't fit wraps at its outermost plus and minus signs,** even inside a highlight. The question first shrinks to fit, as far as it stays easy to read. A term is never broken, so a formula with one that's still too wide scrolls sideways, and says "Scroll for more" below it.
- **A half-typed answer isn't saved.** It lasts while you look at the other screens, but a reload or a new question loses it.
- **Everyone's first question is x² sin(3x).** The rest are generated.
- **Limits.** An answer can be 600 bytes long and 60 levels deep. An expression of your own can have 30 parts in 12 levels. A rung has no such limit, so each time that a whole top rung is found, its ladder's top rung is larger still. The record lists the latest 100 answers, and counts them all. Any number of questions can be due.

## The code

site/src/math has expressions: reading, evaluating, comparing, differentiating, tidying and laying them out. site/src/drill has the faults, the diagnosis, the questions, the search, the ladders and the record. Neither knows about the page. math/meaning.stet and drill/promises.stet only define words for claims, and never run. state.stet saves the session, and site/src/views draws it.

The page uses Stet's look, icons, tabs, dialogs and data table. It leaves out code_view's field, since an answer is one line that Enter submits, and zoomable, since the graph is worked out for one scale. It leaves out shortcuts too, as Enter is the only key that the drill needs. The worked solution, the slips that were tried and a search's right answers are lists and not data tables, because their order is their meaning and their formulas have to wrap.
