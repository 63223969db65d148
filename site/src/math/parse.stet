// Reads an expression as people write one: 3x^2 sin 2x, sec^2(x), ln|x| or 2**x * log(2).
import ./expr { Expr, Function }
import ./tokens { Token, Unreadable, Word }

const longest_text = 600
const deepest_expression = 60

// A way in which people mean something other than the convention. A position is a word's.
pub type Habit =
  // e^2x is e^(2x), and not e² times x.
  | wide_exponents
  // 1/2x is 1/(2x), and not half of x.
  | wide_divisors
  // cos x/2 is cos(x/2), and not half of cos(x).
  | wide_arguments
  // The function at this position takes just the number that follows, so 2√3x is 2√(3) x.
  | narrow_argument(at: Int)
  // A pair of brackets was left out, round the words from `start` until `end`.
  | brackets(start: Int, end: Int)

pub fn parse(text: Str) -> Expr fails Unreadable { parse_words(words_in(text), []) }

// How the text is read by convention, or none if it's unreadable.
pub fn reading(text: Str) -> Expr? {
  parse(text) catch _ { return none }
}

pub fn words_in(text: Str) -> List<Word> fails Unreadable {
  if text.size > longest_text { refuse("That's too long for me to read.") }
  tokens.split(without_label(text))
}

pub fn parse_words(take words: List<Word>, take habits: List<Habit>) -> Expr fails Unreadable {
  for habit in habits {
    :brackets(start, end) = habit else continue
    words.insert(end, Word { token: :close, text: ")", follows_space: false })
    words.insert(start, Word { token: :open, text: "(", follows_space: false })
  }

  var reader = Reader { words, habits }
  reader.whole()
}

// Brackets round the first two or more factors after each /, in the order that they would close.
// It takes a reader to tell where a factor ends, since a | may either open or close.
pub fn divisor_brackets(take words: List<Word>) -> List<Habit> {
  var reader = Reader { words, habits: [], is_surveying: true }
  _ = reader.whole() catch _ { return [] }
  reader.divisor_brackets
}

const too_deep = "That has too many levels for me to read."

fn refuse(advice: Str) -> never { fail Unreadable { advice } }

const labels: List<Text> = ["", "y", "f", "f(x)", "y'", "f'", "f'(x)", "dy/dx", "df/dx", "d/dx"]

// Drops a label such as "f'(x) =" from the front.
fn without_label(text: Str) -> Str {
  (label, some(rest)) = text.cut('=') else return text
  plain = label.lower_ascii().replace(" ", "").replace("′", "'").replace("’", "'")
  if labels.has(plain) { rest } else { text }
}

type Reader {
  words: List<Word>,
  habits: List<Habit>,
  at: Int = 0,
  is_between_bars: Bool = false,
  // Only a reader that's surveying notes where a divisor's brackets could go.
  is_surveying: Bool = false,
  divisor_brackets: List<Habit> = [],
}

fn Reader.whole(edit self) -> Expr fails Unreadable {
  if @words.is_empty() { refuse("Type an expression first.") }

  expr = @sum() catch TooDeep(_) { refuse(too_deep) }
  if @peek() == :close { refuse("There's a closing bracket with no opening one.") }
  if @peek() is not none { @refuse_next() }
  if expr.depth() > deepest_expression { refuse(too_deep) }
  expr
}

fn Reader.peek(self, ahead: Int = 0) -> Token? { @words.get(@at + ahead)?.token }

fn Reader.eat(edit self, token: Token) -> Bool {
  if @peek() != token { return false }
  @at += 1
  true
}

// Whether the next word is written with no space before it.
fn Reader.is_attached(self) -> Bool { @words.get(@at)?.follows_space == false }

fn Reader.refuse_next(self) -> never {
  if @words.get(@at) is some(word) { refuse("Something is missing before “{word.text}”.") }
  refuse("Something is missing after “{@words[@at - 1].text}”.")
}

fn Reader.sum(edit self) -> Expr {
  var total = @term()
  loop {
    if @eat(:plus) {
      total = :sum(total, @term())
    } else if @eat(:minus) {
      total = :difference(total, @term())
    } else {
      return total
    }
  }
}

fn Reader.term(edit self) -> Expr {
  var term = @factor(), divisor_start: Int? = none
  loop {
    if @eat(:slash) {
      if @is_surveying { divisor_start = @at }
      term = :quotient(term, @divisor())
      continue
    }

    if @eat(:times) {
      term = :product(term, @factor())
    } else if @is_at_factor() {
      term = :product(term, @adjacent_factor(term))
    } else {
      return term
    }

    if divisor_start is some(start) { @divisor_brackets.push(:brackets(start, @at)) }
  }
}

fn Reader.divisor(edit self) -> Expr {
  var divisor = @factor()
  while @habits.has(:wide_divisors) and @is_at_factor() {
    divisor = :product(divisor, @adjacent_factor(divisor))
  }

  divisor
}

fn Reader.is_at_factor(self) -> Bool {
  match @peek() {
    some(:value(_) | :function(_) | :exp | :open) => true
    some(:bar) => not @is_between_bars
    else => false
  }
}

// A factor with no sign before it. "x2" and "2 3" are more likely typing mistakes than products.
fn Reader.adjacent_factor(edit self, before: Expr) -> Expr {
  @refuse_a_dot_for_times()
  if @peek() is some(:value(number)) and is_number(number) {
    previous = @words[@at - 1]
    text = @words[@at].text
    if previous.token is :value(_) and @is_attached() {
      refuse("Put ^ or * between “{previous.text}” and “{text}”.")
    }

    last = if before is :product(_, right) { right } else { before }
    if previous.token is :value(_) and is_number(last) {
      refuse("Put a sign between “{previous.text}” and “{text}”.")
    }
  }

  @factor()
}

// The point in cos(x^2).2x is more likely meant for times. This isn't called just after an opening
// bar, so any bar before the point is a closing one.
fn Reader.refuse_a_dot_for_times(self) {
  next = @words.get(@at) else return
  if next.text.starts_with(".") and @words[@at - 1].token is :close | :bar | :value(:x | :e | :pi) {
    refuse("Write * for times, or a 0 in front of “{next.text}”.")
  }
}

fn is_number(expr: Expr) -> Bool { expr is :whole(_) | :decimal(_) }

fn Reader.factor(edit self) -> Expr {
  max_depth 100

  if @eat(:minus) { return :negation(@factor()) }
  if @eat(:plus) { return @factor() }
  base = @atom()
  if not @eat(:caret) { return base }

  // The exponent of a constant is an argument too, as in e^x/2.
  is_bare_argument = not base.varies() and @peek() != :open
  exponent = @exponent()
  :power(base, if is_bare_argument { @widened(exponent) } else { exponent })
}

fn Reader.exponent(edit self) -> Expr {
  exponent = @factor()
  is_numeral = is_number(if exponent is :negation(inner) { inner } else { exponent })
  if not (@habits.has(:wide_exponents) and is_numeral and @is_attached()) { return exponent }

  if @peek() == :value(:x) { return :product(exponent, @factor()) }
  if @peek(ahead: 1) is some(:value(:whole(_))) and @eat(:slash) {
    return :quotient(exponent, @atom())
  }

  exponent
}

fn Reader.atom(edit self) -> Expr {
  max_depth 100

  if @eat(:open) {
    return @enclosed(:close, "A bracket is opened and never closed.")
  }

  if @eat(:bar) {
    return :call(:abs, @enclosed(:bar, "A | is opened and never closed."))
  }

  if @eat(:exp) { return :power(:e, @argument()) }
  match @peek() {
    some(:value(value)) => {
      @at += 1
      value
    }
    some(:function(function)) => {
      @at += 1
      @call(function)
    }
    else => @refuse_next()
  }
}

fn Reader.enclosed(edit self, closer: Token, if_unclosed: Str) -> Expr {
  was_between_bars = replace(edit @is_between_bars, closer == :bar)
  inside = @sum()
  if not @eat(closer) { refuse(if_unclosed) }
  @is_between_bars = was_between_bars
  inside
}

// What follows a function's name, which may have a power on it, as in sin^2 x.
fn Reader.call(edit self, function: Function) -> Expr {
  is_narrow = @habits.has(:narrow_argument(@at - 1))
  if not @eat(:caret) { return :call(function, @argument(is_narrow: is_narrow)) }
  exponent: Expr = if @eat(:minus) { :negation(@atom()) } else { @atom() }
  if exponent == :negation(:whole(1)) {
    :call(inverse(function), @argument())
  } else {
    :power(:call(function, @argument(is_narrow: is_narrow)), exponent)
  }
}

fn inverse(function: Function) -> Function {
  match function {
    :sin => :arcsin
    :cos => :arccos
    :tan => :arctan
    else => refuse("For one over {function.name}, write 1/{function.name}(…).")
  }
}

// Without brackets, an argument runs as far as its first x. So sin 2x cos x is sin(2x) cos(x).
fn Reader.argument(edit self, is_narrow: Bool = false) -> Expr {
  if @peek() is some(:open | :bar) { return @atom() }
  @refuse_a_dot_for_times()
  if is_narrow and @peek() is some(:value(number)) and not number.varies() { return @atom() }

  is_glued = @is_attached() and @words[@at - 1].token != :function(:sqrt)
  var argument = @factor()
  if is_glued and is_number(argument) and @peek() == :open and @is_attached() {
    refuse("A number between a function and its bracket is unclear. Write sin^2(x) or ln(2)*x.")
  }

  while not argument.varies() and @peek() is some(:value(:x | :pi)) {
    argument = :product(argument, @factor())
  }

  @widened(argument)
}

// A wide argument runs to its first x, and then on to a space, a +, - or *, or another function.
fn Reader.widened(edit self, take start: Expr) -> Expr {
  var argument = start
  while @habits.has(:wide_arguments) and (@is_attached() or not argument.varies()) {
    if @eat(:slash) {
      argument = :quotient(argument, @factor())
    } else if not argument.varies() and @eat(:times) {
      argument = :product(argument, @factor())
    } else if @peek() is some(:value(_) | :open) {
      argument = :product(argument, @adjacent_factor(argument))
    } else {
      break
    }
  }

  argument
}
