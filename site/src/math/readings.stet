// The other things that someone may have meant by a text. Each is the text read with some habits.
import ./expr { Expr }
import ./parse { Habit, divisor_brackets, parse_words, words_in }
import ./tokens { Word }

// The order matters, since "Did you mean" offers the first of these that's right.
pub fn other_readings(text: Str) -> List<Expr> {
  words = words_in(text) catch _ { return [] }
  habits_to_try(words).filter_map(habits => parse_words(words, habits) catch _ { return none })
}

const widenings: List<List<Habit>> = [[:wide_exponents], [:wide_divisors], [:wide_arguments]]

// Widenings and narrowings come first, in every combination, and then each pair of brackets alone.
fn habits_to_try(words: [Word]) -> List<List<Habit>> {
  combinations(widenings + narrowings(words)) + divisor_brackets(words).map(pair => [pair])
}

// Each way to take some of the groups whole. A group is only brought in once every choice of those
// before it has been listed, so for a, b and c, it's none, a, b, ab, c, ac, bc and abc.
fn combinations(groups: [List<Habit>]) -> List<List<Habit>> {
  var choices: List<List<Habit>> = [[]]
  for group in groups { choices += choices.map(choice => choice + group) }
  choices
}

// A group for each root or logarithm that could take less. Every group doubles the combinations, so
// the fourth and any after it go together.
fn narrowings(words: [Word]) -> List<List<Habit>> {
  var groups = List<List<Habit>>()
  for at, word in words {
    if word.token is not :function(:sqrt | :cbrt | :ln) { continue }
    if words.get(at + 1)?.token is some(:open | :bar | :value(:x)) { continue }
    if groups.size < 4 { groups.push([]) }
    groups[groups.size - 1].push(:narrow_argument(at))
  }

  groups
}
