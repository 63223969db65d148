import ./notation { written }
import ./readings { other_readings }

fn advice_for(text: Str) -> Text {
  _ = parse(text) catch problem { return problem.advice }
  "It was read."
}

expect parse("1 - x - 2") == :difference(:difference(:whole(1), :x), :whole(2))
expect parse("1 + 2*x^3") == :sum(:whole(1), :product(:whole(2), :power(:x, :whole(3))))
expect parse("-x^2") == :negation(:power(:x, :whole(2)))
expect parse("sin(.5)/pi") == :quotient(:call(:sin, :decimal(".5")), :pi)

test "an everyday form is read as its fully bracketed one" {
  forms: List<(Text, Text)> = [
    ("3x^2", "3*(x^2)"),
    ("2(x+1)(x-1)", "(2*(x+1))*(x-1)"),
    ("e^x^2", "e^(x^2)"),
    ("x^-2", "x^(-2)"),
    ("x/2/3", "(x/2)/3"),
    ("1/2x", "(1/2)*x"),
    ("e^2x", "(e^2)*x"),
    ("xe^xsinhx", "(x*(e^x))*sinh(x)"),
    ("sin 2x cos x", "sin(2*x)*cos(x)"),
    ("cos x e^x", "cos(x)*(e^x)"),
    ("sin x^2", "sin(x^2)"),
    ("sin(x)^2", "(sin(x))^2"),
    ("sec^2x", "(sec(x))^2"),
    ("sin^-1 x + tan⁻¹(x)", "arcsin(x) + arctan(x)"),
    ("cos(x^2)2x", "(cos(x^2)*2)*x"),
    ("ln 2 2^x", "ln(2)*(2^x)"),
    ("2**x * LOG(2)", "(2^x)*ln(2)"),
    ("exp(-x)", "e^(-x)"),
    ("x ln|x - |x||", "x*ln(abs(x - abs(x)))"),
    ("3x² − √x × π", "3*(x^2) - sqrt(x)*pi"),
    ("x¹²\u{a0}+ [e^\{x}]", "x^12 + e^x"),
    (" f'(x) = 2 * -x ", "2*(-x)"),
    ("dy/dx=+1", "1"),
  ]
  for (everyday, bracketed) in forms { expect parse(everyday) == parse(bracketed) }
}

test "each other spelling means what it should" {
  spellings: List<(Text, Text)> = [
    ("asin x + acos x + atan x", "arcsin(x) + arccos(x) + arctan(x)"),
    ("cos^-1 x", "arccos(x)"),
    ("cosec x", "csc(x)"),
    ("x ÷ 2 – x · 3 + x ⋅ 4", "x/2 - x*3 + x*4"),
    ("x¹²³⁴⁵⁶⁷⁸⁹⁰", "x^1234567890"),
    ("√2(x + 1)", "sqrt(2)*(x + 1)"),
    ("sin 2πx", "sin(2*pi*x)"),
  ]
  for (other, plain) in spellings { expect parse(other) == parse(plain) }
  for label in ["", "y", "f", "f(x)", "y'", "Y′", "f’", "f' (x)", "dy/dx", "df/dx", "d/dx"] {
    expect parse("{label} = 2x") == parse("2x")
  }
}

fn read_with(habit: Habit, text: Str) -> Expr { parse_words(words_in(text), [habit]) }

test "a habit takes more into a divisor or an exponent, or less into one logarithm" {
  expect read_with(:wide_divisors, "1/2sqrt(x) + x") == parse("1/(2sqrt(x)) + x")
  expect read_with(:wide_exponents, "2e^-2x") == parse("2e^(-2x)")
  expect read_with(:wide_exponents, "x^1/2") == parse("x^(1/2)")
  expect read_with(:wide_exponents, "x^2 x + x^2/x") == parse("x^2 x + x^2/x")
  expect read_with(:narrow_argument(4), "√2x + ln 3x") == parse("√(2x) + ln(3) x")
}

test "a wide argument stops at a space, a sign or a function, and leaves brackets as they are" {
  forms: List<(Text, Text)> = [
    ("cos 2 * x/3 e^x/2", "cos(2x/3) e^(x/2)"),
    ("cos x*2 + cos x-1", "cos(x)*2 + cos(x) - 1"),
    ("cosxsinx", "cos(x) sin(x)"),
    ("cos(x)/2 + e^(x)/2 + x^2/2", "cos(x)/2 + (e^x)/2 + (x^2)/2"),
  ]
  for (bare, bracketed) in forms { expect read_with(:wide_arguments, bare) == parse(bracketed) }
}

test "unreadable text gets advice" {
  expect advice_for("  ") == "Type an expression first."
  expect advice_for("2x +") == "Something is missing after “+”."
  expect advice_for("sin") == "Something is missing after “sin”."
  expect advice_for("2 * / x") == "Something is missing before “/”."
  expect advice_for("cos()") == "Something is missing before “)”."
  expect advice_for("cos(2x") == "A bracket is opened and never closed."
  expect advice_for("2x)") == "There's a closing bracket with no opening one."
  expect advice_for("|x") == "A | is opened and never closed."
  expect advice_for("2t") == "“t” isn't part of any name that I know. The only variable is x."
  expect advice_for("3x2") == "Put ^ or * between “x” and “2”."
  expect advice_for("1 000") == "Put a sign between “1” and “000”."
  expect advice_for("1.2.3") == "“1.2.3” isn't a number."
  expect advice_for("0,5") == "Write a decimal with a point, as in 0.5."
  expect advice_for("x = 2") == "I don't know the sign “=”."
  expect advice_for("(x^2)'") == "Work that derivative out too, so that no ′ is left."
  expect advice_for("sec^-1 x") == "For one over sec, write 1/sec(…)."
  expect advice_for("log10(x)").starts_with("A number between a function and its bracket")
}

test "a point after a closing bracket, x, e or π is never taken for a decimal's" {
  before =
    each("(x)", "[x]", "\{x}", "|x|", "x²", "x", "2X", "e", "pi", "π", "e^x", "sin x", "sin^(2)")
  (space, after) = (each("", " "), each("", "x", " cos(x)"))
  around = each("u", "1/u", "2^u", "cos u", "|u|")
  text = around.replace("u", "{before}{space}.25{after}")
  expect advice_for(text) == "Write * for times, or a 0 in front of “.25”."
  for meant in ["*25", "*.25", " 0.25"] {
    if before == "sin^(2)" and meant.has('*') { continue }
    expect advice_for(text.replace(".25", meant)) == "It was read."
  }
}

test "a number may start with a point wherever that can't be meant for times" {
  for text in [
    "u", "x*u", "x + u", "-u", "x/u", "x^u", "(u)", "|u|", "||u||", "sin u", "√u", "x^2 u",
  ] {
    expect written(parse(text.replace("u", ".5x"))).replace(".5", "0.5")
      == written(parse(text.replace("u", "0.5x")))
  }
}

test "text that's too long or too deep is refused" {
  expect advice_for("x".repeat(601)) == "That's too long for me to read."
  for opener in ["(", "-", "x^", "ln", "x/", "ln^"] {
    expect advice_for(opener.repeat(190) + "x") == too_deep
  }
}

test "an answer can be just 600 bytes long, and 60 levels deep" {
  expect parse("x".pad_end(600)) == :x
  expect advice_for("x".pad_end(601)) == "That's too long for me to read."
  expect parse("x" + "+x".repeat(59)).depth() == 60
  expect advice_for("x" + "+x".repeat(60)) == too_deep
}

const scraps: List<Text> = [
  "x", "2", ".", "e", "sin", "exp", "(", ")", "|", "^", "-", "+", "*", "/", " ", "²", "=", "é",
]

test "no text makes the reader panic" (picks: List<u8>, noise: Text, habits: List<Habit>) {
  text = picks.map(pick => scraps[pick % scraps.size]).join("")

  // Brackets have to be placed among the text's own words, as `other_readings` places them.
  _ = parse_words(words_in(text), habits.filter(habit => habit is not :brackets(_, _))) catch _ {}
  _ = other_readings(text)
  _ = advice_for(noise)
}
