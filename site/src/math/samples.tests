// Makes expressions of a useful size for tests. Generated Exprs are mostly constants, or undefined.
import random { Rng }
import ./expr { Expr, Function }

pub fn sample(seed: Int, depth: Int = 3) -> Expr {
  var rng = random.new(seed)
  grow(edit rng, depth)
}

fn grow(edit rng: Rng, depth: Int) -> Expr {
  if depth == 0 or rng.chance(0.15) { return leaf(edit rng) }
  (a, b) = (grow(edit rng, depth - 1), grow(edit rng, depth - 1))
  match rng.below(10) {
    0 => :negation(a)
    1 => :sum(a, b)
    2 => :difference(a, b)
    3 | 4 => :product(a, b)
    5 => :quotient(a, b)
    6 => :power(a, b)
    7 => :power(a, leaf(edit rng))
    else => :call(Function.all[rng.below(Function.all.size)], a)
  }
}

fn leaf(edit rng: Rng) -> Expr {
  match rng.below(12) {
    0 => :e
    1 => :pi
    2 => :decimal("1.5")
    3..=5 => :whole(rng.below(5))
    else => :x
  }
}
