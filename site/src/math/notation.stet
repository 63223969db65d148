// Lays an expression out as it's printed in a book. The page draws a Notation as MathML, and `text`
// writes the same one on a line, so that a test can read back what's shown.
import ./expr { Expr, Function, Place }
import ./meaning { can_follow_a_sign, is_bare_sum, is_lone_symbol, leftmost, shows }

pub type Notation =
  | number(Text)
  | letter(Text)
  | primed(Text)
  | sign(Sign)
  | row(List<Notation>)
  | brackets(Notation)
  | bars(Notation)
  | root(Notation)
  | fraction(Notation, Notation)
  | raised(base: Notation, exponent: Notation)
  | call(name: Notation, argument: Notation)
  | name(Text)
  | highlight(Notation)

pub table Sign | glyph: Str | typed: Str {
  plus         | "+"        | " + "
  minus        | "−"        | " - "
  negative     | "−"        | "-"
  dot          | "·"        | " * "
  gap          | ""         | " "
}

pub fn written(expr: Expr) -> Text { lay_out(expr).text() }

pub fn lay_out(expr: Expr, highlights: [Place] = []) -> Notation {
  // Whatever is highlighted, it's this very expression, with every bracket that it needs.
  claim shows(result, expr)
  claim is_bare_sum(result) == is_a_sum(expr)

  plain = arrange(expr, highlights)
  if highlights.has([]) { :highlight(plain) } else { plain }
}

fn arrange(expr: Expr, highlights: [Place]) -> Notation {
  claim shows(result, expr) and is_bare_sum(result) == is_a_sum(expr)

  (first, second) = (within(highlights, 0), within(highlights, 1))
  match expr {
    :x => :letter("x")
    :e => :letter("e")
    :pi => :letter("π")
    :whole(n) if n < 0 => :row([:sign(:negative), :number("{n.abs()}")])
    :whole(n) => :number("{n}")
    :decimal(digits) => :number(digits)
    :symbol(symbol) if symbol.is_primed => :primed(symbol.letter)
    :symbol(symbol) => :letter(symbol.letter)
    :negation(a) => :row([:sign(:negative), follower(a, first)])
    :sum(a, b) => :row([lay_out(a, highlights: first), :sign(:plus), follower(b, second)])
    :difference(a, b) => :row([lay_out(a, highlights: first), :sign(:minus), follower(b, second)])
    :product(a, b) => product(a, b, first, second)
    :quotient(a, b) => :fraction(lay_out(a, highlights: first), lay_out(b, highlights: second))
    :power(a, b) => power(a, lay_out(b, highlights: second), first)
    :call(:sqrt, a) => :root(lay_out(a, highlights: first))
    // Bars inside bars could be read as two pairs side by side, so the outer pair is spelled out.
    :call(:abs, a) if not has_bars(a) => :bars(lay_out(a, highlights: first))
    :call(function, a) => :call(:name(function.name), lay_out(a, highlights: first))
  }
}

// The places that are inside one operand, as that operand sees them.
fn within(places: [Place], position: Int) -> List<Place> {
  places.filter(place => place.first() == position).map(place => place[1..].list())
}

fn is_a_sum(expr: Expr) -> Bool { expr is :sum(_, _) | :difference(_, _) }

fn has_bars(expr: Expr) -> Bool {
  expr is :call(:abs, _) or expr.operands().any(operand => has_bars(operand))
}

// Something that comes after a sign or a factor.
fn follower(expr: Expr, highlights: [Place]) -> Notation {
  claim shows(result, expr) and can_follow_a_sign(result)

  plain = lay_out(expr, highlights: highlights)
  if is_a_sum(expr) or plain.start() is :sign(_) { :brackets(plain) } else { plain }
}

fn product(a: Expr, b: Expr, in_a: [Place], in_b: [Place]) -> Notation {
  claim shows(result, :product(a, b)) and not is_bare_sum(result)

  plain = lay_out(a, highlights: in_a)
  left: Notation = if is_a_sum(a) { :brackets(plain) } else { plain }
  right = follower(b, in_b)
  is_coefficient = (if a is :negation(number) { number } else { a }) is :whole(_) | :decimal(_)
  match right.start() {
    :number(_) | :fraction(_, _) => :row([left, :sign(:dot), right])
    :letter("x") if a.varies() => :row([left, :sign(:dot), right])
    :letter(_) | :brackets(_) if is_coefficient => :row([left, right])
    else => :row([left, :sign(:gap), right])
  }
}

const powered_by_name: List<Function> = [
  :sin, :cos, :tan, :sec, :csc, :cot, :sinh, :cosh, :tanh, :sech,
]

fn power(base: Expr, exponent: Notation, highlights: [Place]) -> Notation {
  claim every v: Expr {
    if shows(exponent, v) { shows(result, :power(base, v)) }
  }

  claim not is_bare_sum(result)

  plain = lay_out(base, highlights: highlights)

  // A highlight can't go round sin(x) alone in sin²(x), so then it's written in brackets.
  if base is :call(function, _) and powered_by_name.has(function) and exponent is :number(_) {
    if plain is :call(name, argument) { return :call(:raised(name, exponent), argument) }
  }

  :raised(if plain.is_one_symbol() { plain } else { :brackets(plain) }, exponent)
}

// What a reader meets first.
fn Notation.start(self) -> Notation {
  claim result == leftmost(self)

  match self {
    :row([first, ..]) | :raised(first, _) | :highlight(first) => first.start()
    else => self
  }
}

fn Notation.is_one_symbol(self) -> Bool {
  claim result == is_lone_symbol(self)

  match self {
    :number(_) | :letter(_) => true
    :highlight(inside) => inside.is_one_symbol()
    else => false
  }
}

// A long sum is drawn in pieces, so that a line can break before each plus or minus.
pub fn Notation.terms(self) -> List<Notation> {
  match self {
    :row([before, :sign(sign), last]) if sign is :plus | :minus =>
      before.terms() + [:row([:sign(sign), last])]
    else => [self]
  }
}

pub fn Notation.text(self) -> Text {
  match self {
    :number(text) | :letter(text) | :name(text) => text
    :primed(letter) => "{letter}′"
    :sign(sign) => sign.typed
    :row(items) => items.map(item => item.text()).join("")
    :brackets(inside) => "({inside.text()})"
    :bars(inside) => "abs({inside.text()})"
    :root(inside) => "sqrt({inside.text()})"
    :fraction(top, bottom) => "{top.grouped_text()}/{bottom.grouped_text()}"
    :raised(base, exponent) if exponent.is_one_symbol() => "{base.text()}^{exponent.text()}"
    :raised(base, exponent) => "{base.text()}^({exponent.text()})"
    :call(name, argument) => "{name.text()}({argument.text()})"
    :highlight(inside) => inside.text()
  }
}

// On one line, brackets have to do the work of a fraction's bar.
fn Notation.grouped_text(self) -> Text {
  match self {
    :row(_) | :fraction(_, _) => "({@text()})"
    :highlight(inside) => inside.grouped_text()
    else => @text()
  }
}
