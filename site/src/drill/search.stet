// Takes apart an answer that no slip explains, by asking the question's parts until one is found
// that's wrong though its own parts are right.
import json { Json }
import ../math/expr { Expr, Place }
import ./faults { leaves_constants_in_doubt }
import ./promises { asks_first_part_left, follows, is_nearer_the_end, starts_from }
import ./questions { can_be_marked }

// An expression, and where it is in the question that's being taken apart.
pub data Part { place: Place, expr: Expr }

// A part that was answered rightly.
pub data Solved { part: Expr, typed: Text }

// A search is over once the suspect is found, or a step's answer is diagnosed.
pub type Progress = next(Part) | found | diagnosed

// What came of a step. `wrong` is for an answer with no diagnosis.
pub type Reply = right(typed: Text) | wrong(typed: Text) | unknown | diagnosed

pub type Search {
  pub readonly whole: Expr,
  // Whether that was a ladder's rung. This is none in a search that an earlier page saved.
  pub readonly is_of_rung: Bool? = none,
  pub readonly suspect: Part,
  // The wrong answer to the suspect, or none if it wasn't known.
  pub readonly mistake: Text?,
  pub readonly solved: List<Solved>,
  pub readonly progress: Progress,
} where is_in_order(whole, suspect, solved, progress)

// Each place leads to its part, so that's what is highlighted. A step is a part of the suspect that
// hasn't been got right yet.
fn is_in_order(whole: Expr, suspect: Part, solved: [Solved], progress: Progress) -> Bool {
  if whole.part_at(suspect.place) != suspect.expr { return false }
  :next(step) = progress else return true
  whole.part_at(step.place) == step.expr
    and suspect.expr.operands().has(step.expr)
    and not solved.any(it => it.part == step.expr)
}

pub Search is Json

pub fn Search.new(question: Expr, mistake: Str, is_of_rung: Bool = false) -> Search {
  claim starts_from(question, mistake, result) and result.is_of_rung == is_of_rung

  looking_in(question, is_of_rung, Part { place: [], expr: question }, mistake, [])
}

// The search once its next step has had this reply.
pub fn Search.after(self, reply: Reply) -> Search {
  claim follows(self, reply, result) and is_nearer_the_end(self, result)

  :next(step) = @progress else panic("a search that's over has no step to reply to")
  match reply {
    :right(typed) => {
      solved = @solved + [Solved { part: step.expr, typed }]
      looking_in(@whole, @is_of_rung, @suspect, @mistake, solved)
    }
    :wrong(typed) => looking_in(@whole, @is_of_rung, step, typed, @solved)
    :unknown => looking_in(@whole, @is_of_rung, step, none, @solved)
    :diagnosed => Search { ..self, progress: :diagnosed }
  }
}

// The right answers to the suspect's own parts, in their order.
pub fn Search.solved_in_suspect(self) -> List<Solved> {
  var answers = List<Solved>()
  for part in @suspect.expr.operands() {
    if @solved.first_where(it => it.part == part) is some(solved) { answers.push_unique(solved) }
  }

  answers
}

fn looking_in(
  whole: Expr,
  is_of_rung: Bool?,
  suspect: Part,
  mistake: Text?,
  solved: List<Solved>,
) -> Search {
  claim asks_first_part_left(result)
  claim result.whole == whole and result.is_of_rung == is_of_rung and result.suspect == suspect
  claim result.mistake == mistake and result.solved == solved

  Search { whole, is_of_rung, suspect, mistake, solved, progress: progress_in(suspect, solved) }
}

fn progress_in(suspect: Part, solved: [Solved]) -> Progress {
  for position, expr in suspect.expr.operands() {
    if not solved.any(it => it.part == expr) and is_worth_asking(expr, suspect.expr) {
      return :next(Part { place: suspect.place + [position], expr })
    }
  }

  :found
}

fn is_worth_asking(part: Expr, parent: Expr) -> Bool {
  part != :x
    and (part.varies() or (leaves_constants_in_doubt(parent) and holds_function_or_power(part)))
    and can_be_marked(part)
}

pub fn holds_function_or_power(expr: Expr) -> Bool {
  expr is :call(_, _) | :power(_, _) or expr.operands().any(it => holds_function_or_power(it))
}
