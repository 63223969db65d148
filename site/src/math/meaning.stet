// What a layout means to someone who reads it, for the claim on `lay_out`. None of this is run.
import ./expr { Expr }
import ./notation { Notation }

// Whether a reader would take the layout for the expression. Rows can't be seen, so this refuses
// one that would run into its neighbor, such as a sum after a minus.
pub spec fn shows(notation: Notation, expr: Expr) -> Bool {
  match notation {
    :highlight(inside) | :brackets(inside) => shows(inside, expr)
    :number(digits) =>
      expr == :decimal(digits) or (expr is :whole(n) and n >= 0 and digits == "{n}")
    :letter(letter) => match expr {
      :x => letter == "x"
      :e => letter == "e"
      :pi => letter == "π"
      :symbol(symbol) => letter == symbol.letter and not symbol.is_primed
      else => false
    }
    :primed(letter) => expr is :symbol(symbol) and letter == symbol.letter and symbol.is_primed
    :root(a) => expr is :call(:sqrt, u) and shows(a, u)
    :bars(a) => expr is :call(:abs, u) and shows(a, u)
    :fraction(a, b) => expr is :quotient(u, v) and shows(a, u) and shows(b, v)
    :raised(a, b) => expr is :power(u, v) and shows(a, u) and shows(b, v) and can_be_raised(a)
    :call(:name(name), a) => expr is :call(function, u) and name == function.name and shows(a, u)

    // Only a plain number may go on a name, since sin⁻¹ is another function.
    :call(:raised(:name(name), power), a) => expr is :power(:call(function, u), v)
      and name == function.name
      and power is :number(_)
      and shows(a, u)
      and shows(power, v)
    :row([:sign(:negative), a]) => match expr {
      :negation(u) => shows(a, u) and can_follow_a_sign(a)
      :whole(n) => n < 0 and a == :number("{n.abs()}")
      else => false
    }
    :row([a, :sign(:plus), b]) =>
      expr is :sum(u, v) and shows(a, u) and shows(b, v) and can_follow_a_sign(b)
    :row([a, :sign(:minus), b]) =>
      expr is :difference(u, v) and shows(a, u) and shows(b, v) and can_follow_a_sign(b)
    :row([a, :sign(:dot), b]) => expr is :product(u, v)
      and shows(a, u)
      and shows(b, v)
      and not is_bare_sum(a)
      and can_follow_a_sign(b)

    // With no dot, 2 3 would be read as 23, and 2 ½ as two and a half.
    :row([a, :sign(:gap), b]) | :row([a, b]) => expr is :product(u, v)
      and shows(a, u)
      and shows(b, v)
      and not is_bare_sum(a)
      and can_follow_a_sign(b)
      and leftmost(b) is not :number(_) | :fraction(_, _)
    else => false
  }
}

pub spec fn can_follow_a_sign(notation: Notation) -> Bool {
  not is_bare_sum(notation) and leftmost(notation) is not :sign(_)
}

pub spec fn is_bare_sum(notation: Notation) -> Bool {
  match notation {
    :highlight(inside) => is_bare_sum(inside)
    :row([_, :sign(:plus | :minus), _]) => true
    else => false
  }
}

spec fn can_be_raised(notation: Notation) -> Bool {
  notation is :brackets(_) or is_lone_symbol(notation)
}

pub spec fn is_lone_symbol(notation: Notation) -> Bool {
  match notation {
    :highlight(inside) => is_lone_symbol(inside)
    :number(_) | :letter(_) => true
    else => false
  }
}

pub spec fn leftmost(notation: Notation) -> Notation {
  match notation {
    :row([first, ..]) | :raised(first, _) | :highlight(first) => leftmost(first)
    else => notation
  }
}
