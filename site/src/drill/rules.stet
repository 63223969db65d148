// The rules that are drilled, in the order that a course would teach them.

pub table Rule | title: Str {
  sums         | "Sums and constants"
  powers       | "Powers and roots"
  trigonometry | "Trigonometry"
  exponentials | "Exponentials"
  logarithms   | "Logarithms"
  product      | "Product rule"
  quotient     | "Quotient rule"
  chain        | "Chain rule"
  inverse_trig | "Inverse trigonometry"
}
