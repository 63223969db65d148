// Which missed questions come back, and when they stop being due.
part of session

// The question that a ladder would bring back if it started now. That's never a rung or a step.
fn Session.to_bring_back(self) -> Expr? {
  claim result == question_missed(self)

  match @origin {
    :rung(_) => none
    :step(search, _) => {
      // If an earlier page didn't say, a rung is still in front, since a search moves no ladder.
      is_of_rung = search.is_of_rung
        else (@ladders.first() is some(front) and front.rungs()[front.step] == search.whole)
      if is_of_rung { none } else { search.whole }
    }
    :rule(_) | :own | :missed => @question
  }
}

fn with_each_due(questions: [Expr], due: [Expr]) -> List<Expr> {
  claim result == after_falling_due(questions, due)
  claim every question in result { due.has(question) or questions.has(question) }

  var longer = due.list()
  for question in questions { longer.push_unique(question) }
  longer
}

// If the question is one that has come back, it's no longer due.
fn Session.settle(edit self) {
  if @origin is :missed { @due.retain(question => question != @question) }
}
