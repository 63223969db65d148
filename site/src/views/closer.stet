// Three ways to look closer at a marked answer.
import icons { Icon }
import widgets/tabs
import ../drill/diagnosis { Diagnosis, trials }
import ../drill/marking { Marked }
import ../drill/statement { Statement, worked_solution }
import ../math/expr { Expr }
import ../math/tidy { tidy }
import ./formula { Equation, Formula }
import ./plot { Plot }

table Look | label: Str {
  graph    | "Graph"
  solution | "Worked solution"
  trials   | "Slips tried"
}

pub view Closer(question: Expr, marked: Marked, diagnosis: Diagnosis) {
  var look = Look.graph

  live is_right = marked.verdict is :right
  live looks = Look.all.filter(look => look != :trials or not @is_right)

  <section class="closer">
    <tabs.Tabs
      id="closer"
      aria-label="Look closer"
      items={@looks}
      selected={@look}
      on.select={@look = value}
    >
      view label(item) { "{item.label}" }
    </tabs.Tabs>
    <tabs.Panel id="closer">
      match @look {
        :graph => <Plot question={question} marked={marked}/>
        :solution => <Solution question={question} slips={diagnosis}/>
        :trials => <Trials question={question} answer={marked.answer}/>
      }
    </tabs.Panel>
  </section>
}

pub view Solution(question: Expr, slips: Diagnosis = []) {
  <ol class="solution">
    for i, line in worked_solution(question) key i {
      statement = Statement(line.piece)
      is_slipped = slips.any(slip => slip.piece == line.piece)
      <li class.marked={is_slipped}>
        <Equation class="step" subject={line.piece} slope={line.slope}/>
        <span class="rule">
          if is_slipped { <b>"The slip was here."</b> }
          if statement.subject != line.piece {
            <Equation subject={statement.subject} slope={statement.truly()}/>
          }
        </span>
      </li>
    }
  </ol>
}

view Trials(question: Expr, answer: Expr) {
  live tried = trials(question, answer)

  <p class="muted">
    "{@tried.size.with_noun("slip was", "slips were")} replayed, each with the true rules everywhere else."
    if not @tried.any(trial => trial.is_match) {
      " None gives your answer alone, so they were tried together too."
    }
  </p>
  <ul class="trials">
    for i, trial in @tried key i {
      <li class.marked={trial.is_match}>
        <div>
          <small>{trial.slip.fault.title}</small>
          <Formula expr={question} highlights={[trial.slip.place]}/>
        </div>
        <div class="result">
          if trial.is_match { <b><Icon name={icons.check}/>"Your answer"</b> }
          <Formula expr={tidy(trial.result)}/>
        </div>
      </li>
    }
  </ul>
}
