// Expressions in one variable, and the places of their parts.

pub type Function =
  | sin
  | cos
  | tan
  | sec
  | csc
  | cot
  | arcsin
  | arccos
  | arctan
  | sinh
  | cosh
  | tanh
  | sech
  | ln
  | sqrt
  | cbrt
  | abs

// The letters that rules are stated with. Nobody can type one, so no question or answer has any.
pub table Symbol | letter: Str | is_primed: Bool | varies: Bool {
  u              | "u"         | false           | true
  v              | "v"         | false           | true
  du             | "u"         | true            | true
  dv             | "v"         | true            | true
  a              | "a"         | false           | false
  c              | "c"         | false           | false
  n              | "n"         | false           | false
}

pub type Expr =
  | x
  | e
  | pi
  | whole(Int)
  // A number that isn't a small whole one keeps the digits that were typed, such as "0.25".
  | decimal(Text)
  | symbol(Symbol)
  | negation(Expr)
  | sum(Expr, Expr)
  | difference(Expr, Expr)
  | product(Expr, Expr)
  | quotient(Expr, Expr)
  | power(Expr, Expr)
  | call(Function, Expr)

// The way down from an expression to one of its parts. Each step is the position of an operand, so
// the whole expression is at [], and the 3x of x^2 sin(3x) is at [1, 0].
pub type Place = List<Int>

pub fn Expr.operands(self) -> List<Expr> {
  match self {
    :x | :e | :pi | :whole(_) | :decimal(_) | :symbol(_) => []
    :negation(a) | :call(_, a) => [a]
    :sum(a, b) | :difference(a, b) | :product(a, b) | :quotient(a, b) | :power(a, b) => [a, b]
  }
}

// Whether it depends on x.
pub fn Expr.varies(self) -> Bool {
  match self {
    :x => true
    :symbol(symbol) => symbol.varies
    :e | :pi | :whole(_) | :decimal(_) => false
    :negation(a) | :call(_, a) => a.varies()
    :sum(a, b) | :difference(a, b) | :product(a, b) | :quotient(a, b) | :power(a, b) =>
      a.varies() or b.varies()
  }
}

// How many numbers, letters and operations it has.
pub fn Expr.size(self) -> Int {
  claim result >= 1

  match self {
    :x | :e | :pi | :whole(_) | :decimal(_) | :symbol(_) => 1
    :negation(a) | :call(_, a) => 1 + a.size()
    :sum(a, b) | :difference(a, b) | :product(a, b) | :quotient(a, b) | :power(a, b) =>
      1 + a.size() + b.size()
  }
}

pub fn Expr.depth(self) -> Int {
  match self {
    :x | :e | :pi | :whole(_) | :decimal(_) | :symbol(_) => 1
    :negation(a) | :call(_, a) => 1 + a.depth()
    :sum(a, b) | :difference(a, b) | :product(a, b) | :quotient(a, b) | :power(a, b) =>
      1 + max(a.depth(), b.depth())
  }
}

// Whether each step of the way down finds an operand.
pub spec fn Expr.has_place(self, place: [Int]) -> Bool {
  decreases place.size

  position = place.first() else return true
  @operands().get(position) is some(operand) and operand.has_place(place[1..])
}

// The place of every part. A part comes before the parts that contain it.
pub fn Expr.places(self) -> List<Place> {
  claim every place: Place {
    if @has_place(place) { result.has(place) }
  }

  var places = List<Place>()
  for position, operand in @operands() {
    invariant every place: Place {
      if place.size > 0 and place[0] < position and @has_place(place) { places.has(place) }
    }

    spec before = places
    inner = operand.places()
    for done, place in inner {
      invariant every earlier in before { places.has(earlier) }
      invariant every earlier in inner[..done] { places.has([position] + earlier) }

      places.push([position] + place)
    }
  }

  places.push([])
  places
}

pub fn Expr.part_at(self, place: [Int]) -> Expr? {
  claim (result is not none) == @has_place(place)

  [position, ..] = place else return self
  (try @operands().get(position)).part_at(place[1..])
}
