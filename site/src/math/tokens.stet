// Splits what someone typed into numbers, names and signs.
import ./expr { Expr, Function }

pub type Token =
  | value(Expr)
  | function(Function)
  | exp
  | plus
  | minus
  | times
  | slash
  | caret
  | open
  | close
  | bar

// A token, with the text that it was read from.
pub data Word { token: Token, text: Text, follows_space: Bool }

// `advice` is a sentence for the person who typed it.
pub data Unreadable { advice: Text }

const digits = ascii_set("0123456789.")
const raised_digits = "⁰¹²³⁴⁵⁶⁷⁸⁹"

// Longer numbers are kept as text, since a float can't hold them exactly.
const most_whole_digits = 15

const spellings: List<(Text, Token)> = Function.all.map(f => (Text(f.name), Token.function(f))) + [
  ("x", :value(:x)), ("e", :value(:e)), ("pi", :value(:pi)), ("π", :value(:pi)), ("exp", :exp),
  ("log", :function(:ln)), ("√", :function(:sqrt)), ("cosec", :function(:csc)),
  ("asin", :function(:arcsin)), ("acos", :function(:arccos)), ("atan", :function(:arctan)),
  ("+", :plus), ("-", :minus), ("−", :minus), ("–", :minus),
  ("*", :times), ("×", :times), ("·", :times), ("⋅", :times),
  ("/", :slash), ("÷", :slash), ("^", :caret), ("**", :caret), ("|", :bar),
  ("(", :open), ("[", :open), ("\{", :open), (")", :close), ("]", :close), ("}", :close),
]

pub fn split(typed: Str) -> List<Word> {
  text = with_carets(typed.lower_ascii())
  var words = List<Word>(), rest: Str = text.trim(), follows_space = false
  while not rest.is_empty() {
    (spelling, token) = first_token(rest)
    after = rest.strip_prefix(spelling) else panic("a token is a prefix of its text")
    words.push(Word { token, text: spelling, follows_space })
    rest = after.trim()
    follows_space = rest.size < after.size
  }

  words
}

// The longest spelling wins, so "xsinhx" is x, sinh and x.
fn first_token(text: Str) -> (Text, Token) {
  number = text.first_bytes(text.bytes.skip(0, digits))
  if not number.is_empty() { return (number, :value(read_number(number))) }

  known = spellings.filter(((spelling, _)) => text.starts_with(spelling))
  known.max_by(((spelling, _)) => spelling.size)
    else fail Unreadable { advice: about_stranger(text) }
}

fn read_number(text: Str) -> Expr {
  if text.size <= most_whole_digits and text.to_int() is some(n) { return :whole(n) }
  if text.to_float() is none { fail Unreadable { advice: "“{text}” isn't a number." } }
  :decimal(text)
}

fn about_stranger(text: Str) -> Text {
  for c in text.chars {
    return match c {
      'a'..='z' => "“{c}” isn't part of any name that I know. The only variable is x."
      ',' => "Write a decimal with a point, as in 0.5."
      '\'' | '′' => "Work that derivative out too, so that no ′ is left."
      else => "I don't know the sign “{c}”."
    }
  }

  panic("there's text left to read")
}

// Rewrites x⁻¹² as x^(-12), and makes a pasted no-break space a plain one.
fn with_carets(text: Str) -> Text {
  var plain = "", is_raised = false
  for c in text.chars {
    lowered = lowered(c)
    if lowered is not none and not is_raised { plain.add("^(") }
    if lowered is none and is_raised { plain.add(")") }
    is_raised = lowered is not none
    plain.add(lowered else "{c}")
  }

  if is_raised { plain.add(")") }
  plain.replace("\u{a0}", " ")
}

fn lowered(c: Char) -> Text? {
  if c == '⁻' { return "-" }
  "{try raised_digits.chars.list().find(c)}"
}
