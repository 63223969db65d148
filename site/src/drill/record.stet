// What someone has answered, which faults they've made, and how strong each rule is.
import json { Json }
import ../math/expr { Expr }
import ./faults { Fault }
import ./questions { Level }
import ./rules { Rule }

pub const full_strength = 5
pub const answers_kept = 100

pub type Strength = Int where 0 <= it <= full_strength

pub type Outcome = right | traced(List<Fault>) | untraced

spec fn Outcome.faults(self) -> [Fault] {
  if self is :traced(faults) { faults } else { [] }
}

pub data Entry { number: Int, question: Expr, typed: Text, outcome: Outcome }

pub type Record {
  pub readonly answered: Int = 0,
  pub readonly right: Int = 0,
  pub readonly traced: Int = 0,
  pub readonly ladders_climbed: Int = 0,
  pub readonly slips: Map<Fault, Int> = Map(),
  // The latest answers, newest first.
  pub readonly history: List<Entry> = [],
  strengths: Map<Rule, Strength> = Map(),
}
  claim @right >= 0 and @traced >= 0 and @right + @traced <= @answered

pub Record is Json

pub fn Record.new() -> Record { Record {} }

pub fn Record.strength(self, rule: Rule) -> Strength { @strengths.get(rule) else 0 }

pub fn Record.times_made(self, fault: Fault) -> Int { @slips.get(fault) else 0 }

pub fn Record.level(self, rule: Rule) -> Level {
  match @strength(rule) {
    0 | 1 => :easy
    2 | 3 => :medium
    else => :hard
  }
}

// Each fault that has been made, with how often, most often first.
pub fn Record.usual_slips(self) -> List<(Fault, Int)> {
  @slips.map((fault, count) => (fault, count)).sorted_by(((_, count)) => -count)
}

pub fn Record.add(edit self, question: Expr, typed: Str, outcome: Outcome) {
  spec blamed = outcome.faults()
  claim @answered == old @answered + 1
  claim @right == old @right + if outcome is :right { 1 } else { 0 }
  claim @traced == old @traced + if outcome is :traced(_) { 1 } else { 0 }

  // Only a diagnosis can weaken a rule, or count as a slip.
  claim if outcome is not :traced(_) {
    identical(@strengths, old @strengths) and identical(@slips, old @slips)
  }

  claim every fault: Fault {
    @times_made(fault) == (old self).times_made(fault) + blamed.count(other => other == fault)
  }

  claim every rule: Rule {
    spec dots = (old self).strength(rule)
    @strength(rule)
      == if any fault in blamed { fault.rule == rule } { max(0, dots - 1) } else { dots }
  }

  claim @ladders_climbed == old @ladders_climbed
  claim @history.size == min(100, old @history.size + 1)
  claim @history[0] == Entry { number: @answered, question, typed, outcome }
  claim every i in 1..@history.size { @history[i] == (old @history)[i - 1] }

  @answered += 1
  @history.insert(0, Entry { number: @answered, question, typed, outcome })
  @history.truncate(answers_kept)
  match outcome {
    :right => @right += 1
    :untraced => {}
    :traced(faults) => {
      @traced += 1
      for fault in faults { @slips.get_or_insert(fault, 0) += 1 }
      for done, rule in Rule.all {
        invariant every other: Rule {
          spec dots = (old self).strength(other)
          spec is_weakened = Int(other) < done and any fault in faults { fault.rule == other }
          @strength(other) == if is_weakened { max(0, dots - 1) } else { dots }
        }

        if faults.any(fault => fault.rule == rule) {
          @strengths[rule] = max(0, @strength(rule) - 1)
        }
      }
    }
  }
}

pub fn Record.strengthen(edit self, rule: Rule) {
  claim every any_rule: Rule { @strength(any_rule) >= (old self).strength(any_rule) }

  @strengths[rule] = min(full_strength, @strength(rule) + 1)
}

// A ladder with no fault cost no dot, so it earns none.
pub fn Record.finish_ladder(edit self, fault: Fault?) {
  @ladders_climbed += 1
  if fault is some(made) { @strengthen(made.rule) }
}

test "a rule's strength stays from 0 to 5, and sets its level" {
  var record = Record()
  record.add(:x, "0", :traced([:inner_forgotten]))
  var levels = List<Level>()
  for _ in 0..7 {
    levels.push(record.level(:chain))
    record.strengthen(:chain)
  }

  expect levels == [:easy, :easy, :medium, :medium, :hard, :hard, :hard]
  expect record.strength(:chain) == 5
}

test "each slip in an answer is counted, but weakens its rule once" {
  var record = Record()
  for rule in [Rule.chain, Rule.chain, Rule.chain, Rule.product] { record.strengthen(rule) }
  record.add(:x, "0", :traced([:inner_forgotten, :inner_forgotten]))
  expect record.slips.get(:inner_forgotten) == 2 and record.traced == 1
  expect record.strength(:chain) == 2 and record.strength(:product) == 1
}

test "only the latest answers are kept, but all are counted" {
  var record = Record()
  for _ in 0..103 { record.add(:x, "1", :right) }
  expect record.right == 103 and record.history.size == 100
  expect record.history[0].number == 103 and record.history[99].number == 4
}
