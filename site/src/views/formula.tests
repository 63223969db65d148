import test_tabs { BrowserTab, css, open_tab }
import ../drawing { drawn, is_drawn_as }
import ../driving { answer, answer_rightly, ask_own, take_apart }
import ../math/derivative { derivative }
import ../math/expr { Function }
import ../math/notation { written }
import ../math/parse { parse }
import ../math/samples { sample }

with test_tabs

fn previewed(tab: BrowserTab, typed: Str) -> Text {
  tab.type("Your derivative", "")
  tab.paste("Your derivative", typed)
  drawn(tab, ".preview")
}

test "each kind of notation is drawn as a book prints it" {
  tab = open_tab("/")
  forms: List<(Text, Text)> = [
    ("sqrt(x + 1) + 2", "√(x+1)+2"),
    ("(x - 1)/(2pi)", "((x−1)/(2π))"),
    ("e^(x + 0.25) - (x + 1)^3", "e^(x+0.25)−(x+1)^(3)"),
    ("-abs(x - 3) ln(x)", "−|x−3| ln(x)"),
    ("2 * 3^x - (x - 1)", "2·3^(x)−(x−1)"),
    ("sin(2x)^2 + ln(x)^2", "sin^(2)(2x)+(ln(x))^(2)"),
  ]
  for (typed, expected) in forms { expect previewed(tab, typed) == expected }
}

test "the longest sum is drawn with every one of its terms" {
  tab = open_tab("/")
  sum = List.filled_by(60, i => "{i + 1}").join("+")
  expect previewed(tab, sum) == sum
}

test "bars inside bars aren't drawn like two pairs side by side" {
  tab = open_tab("/")
  expect previewed(tab, "abs(x) e abs(x)") == "|x| e |x|"
  expect previewed(tab, "abs(x abs(e) pi)") == "abs(x |e| π)"
}

test "each function is drawn as itself" {
  tab = open_tab("/")
  for function in Function.all {
    expect parse(previewed(tab, "{function.name}(x)")) == :call(function, :x)
  }
}

test "any expression is drawn as the function that it is" {
  set_time_limit(120s)
  tab = open_tab("/")
  for seed in 0..40 {
    _ = previewed(tab, written(sample(seed)))
    expect is_drawn_as(tab, ".preview", sample(seed))
  }
}

test "the question and the answer are drawn as they're marked, with a highlight or without" {
  tab = open_tab("/")
  ask_own(tab, "sqrt(1 + sin(3x)^2)/x")
  expect drawn(tab, ".question") == "((d)/(dx))[((√(1+sin^(2)(3x)))/(x))]"
  answer(tab, "sin(3x) cos(3x)/(x sqrt(1 + sin(3x)^2)) - sqrt(1 + sin(3x)^2)/x^2")
  expect drawn(tab, ".question") == "((d)/(dx))[((√(1+(sin(3x))^(2)))/(x))]"
  expect drawn(tab, ".question .highlight") == "sin(3x)"
  expect drawn(tab, ".given .formula")
    == "((sin(3x) cos(3x))/(x √(1+sin^(2)(3x))))−((√(1+sin^(2)(3x)))/(x^(2)))"
}

test "a rule is drawn with its primes, and on the right sides of its equals sign" {
  tab = open_tab("/")
  tab.click("Rulebook")
  rule = "#about-quotient .truths .equation"
  expect drawn(tab, "{rule} > :nth-child(1)") == "((d)/(dx))[((u)/(v))]"
  expect drawn(tab, "{rule} > :nth-child(2)") == "="
  expect drawn(tab, "{rule} > :nth-child(3)") == "((u′ v−u v′)/(v^(2)))"
}

test "the styles leave a fraction stacked, an exponent raised and a root's sign showing" {
  tab = open_tab("/")
  tab.type("Your derivative", "sqrt(x)/2^3")
  [root, inside, base, exponent] = ["msqrt", "mi", "mn:first-child", "mn:last-child"].map(
    part => tab.bounding_box(css(".preview {part}"))
  )[..] else panic("there are four")
  expect root.y + root.height <= exponent.y
  expect exponent.y < base.y
    and exponent.x >= base.x + base.width - 1.0
    and exponent.height < base.height
  expect inside.x > root.x + 5.0
}

// The sign that there's more to scroll to is a line of its own, below all that's drawn.
fn has_scroll_sign(tab: BrowserTab, selector: Str) -> Bool {
  box = tab.bounding_box(css(selector))
  tab.bounding_boxes(css("{selector} math"))
    .all(part => part.y + part.height + 16.0 < box.y + box.height)
}

const terms: List<Text> = [
  "sin(2x)", " - cos(x)", " + 1/x", " + arctan(x)", " - sinh(x)", " + arccos(x)", " + ln(x)",
  " - 7",
]

test "a sum of any length is all in view on a phone, whichever of its terms are highlighted" {
  set_time_limit(120s)
  tab = open_tab("/")
  tab.resize(each(320, 360), 740)
  for count in 2..=terms.size {
    take_apart(tab, terms[..count].join(""), "100")
    for selector in [".question", ".whole .formula"] {
      expect not tab.overflows_horizontally(css(selector)) and not has_scroll_sign(tab, selector)
    }

    expect tab.count(css(".whole .highlight")) == 1
    expect is_drawn_as(tab, ".whole .formula", parse(terms[..count].join("")))
  }

  // The whole sum is a slip's piece, and then it's carried up a ladder.
  ask_own(tab, terms.join(""))
  answer(tab, "{written(derivative(parse(terms.join(""))))} - 7")
  for button in ["Try that piece alone", "Next rung", "Next rung", "Next rung"] {
    expect not tab.overflows_horizontally(css(".question, .piece, .ladder .formula"))
    tab.click(button)
    answer_rightly(tab)
  }

  expect not tab.overflows_horizontally(css(".question"))
}

test "a formula says that there's more to scroll to exactly when some of it is out of view" {
  set_time_limit(120s)
  tab = open_tab("/")
  tab.resize(360, 740)
  expect not has_scroll_sign(tab, ".question")
  var seen = Set<Bool>()
  for count in 1..=terms.size {
    for around in ["sqrt(U)", "x + (U)^2"] {
      text = around.replace("U", terms[..count].join(""))
      ask_own(tab, text)
      tab.paste("Your derivative", text)
      for selector in [".question", ".preview"] {
        expect has_scroll_sign(tab, selector) == tab.overflows_horizontally(css(selector))
        seen.add(has_scroll_sign(tab, selector))
      }
    }
  }

  expect seen.size == 2
}

test "a formula in the record says when it scrolls, though its cell may be narrow or grow" {
  tab = open_tab("/")
  tab.resize(360, 740)
  ask_own(tab, "sin ".repeat(11) + "x")
  answer(tab, "cos cos cos x")
  tab.click("Your record")
  (long, short) = (".history [aria-label^=sin]", ".history [aria-label^=cos]")
  expect has_scroll_sign(tab, long) and not has_scroll_sign(tab, short)
  expect not tab.overflows_horizontally(css(short))
}
