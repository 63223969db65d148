// What the page says about an answer that it has marked.
import ../drill/advice { advice }
import ../drill/diagnosis { Diagnosis, Slip, replay }
import ../drill/marking { Marked }
import ../drill/statement { Statement }
import ../math/derivative { derivative }
import ../math/evidence { compared_points, values_at, with_minus }
import ../math/expr { Expr }
import ../math/notation { written }
import ../math/tidy { tidy }
import ./formula { Equation, Formula }

pub fn headline(marked: Marked) -> Str {
  :wrong(_, diagnoses) = marked.verdict else return "Right"
  match diagnoses.first()?.size {
    none => "Not right, and no usual slip explains it"
    some(1) => "One slip explains it"
    some(2) => "Two slips explain it"
    else => "One slip, made three times, explains it"
  }
}

pub view Findings(question: Expr, marked: Marked) {
  live point_count = compared_points(question, marked.answer).size

  match marked.verdict {
    :right => {
      tidied = tidy(derivative(question))
      <p class="evidence">"It equals the derivative at all {@point_count} points compared."</p>
      if written(tidied) != written(marked.answer) {
        <p class="also">"It can also be written " <Formula expr={tidied}/></p>
      }
    }
    :wrong(x, diagnoses) => {
      if diagnoses.first() is some(diagnosis) {
        for i, slip in diagnosis key i { <SlipCard slip={slip}/> }
        <Replayed question={question} diagnosis={diagnosis}/>
        <Alternatives others={diagnoses[1..min(3, diagnoses.size)].list()}/>
      }

      (given, truth) = values_at(question, marked.answer, x)
      <p class="evidence">
        "At x = {with_minus("{x}")}, your answer is {given} and the true slope is {truth}."
      </p>
    }
  }
}

view SlipCard(slip: Slip) {
  live statement = Statement(slip.piece)

  <section class="slip">
    <h3>{slip.fault.title} <span class="muted">" at "</span><Piece slip={slip}/></h3>
    <div class="rules">
      <div class="faulty">
        <small>"The faulty rule"</small>
        <Equation subject={@statement.subject} slope={@statement.with_fault(slip.fault)}/>
      </div>
      <TrueRule statement={@statement}/>
    </div>
    <p>{advice(slip.fault)}</p>
  </section>
}

pub view TrueRule(statement: Statement) {
  <div class="true">
    <small>"The true rule"</small>
    <Equation subject={statement.subject} slope={statement.truly()}/>
  </div>
}

view Piece(slip: Slip) {
  <Formula class="piece" expr={slip.piece} highlights={[[]]}/>
}

view Replayed(question: Expr, diagnosis: Diagnosis) {
  if replay(question, diagnosis) is some(replayed) {
    <p class="replayed">
      "Replaying the question that way gives " <Formula expr={tidy(replayed)}/>
      ", which equals your answer."
    </p>
  }
}

// Different slips can give one answer, and the page can't know which was made.
view Alternatives(others: List<Diagnosis>) {
  for i, diagnosis in others key i {
    <p class="alternative">
      "This would give it too: "
      for j, slip in diagnosis key j {
        if j > 0 { " and " }
        "{slip.fault.title.lower_ascii()} at " <Formula expr={slip.piece}/>
      }
      "."
    </p>
  }
}
