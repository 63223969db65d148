// The rulebook: every rule, with the faulty rules that the page looks for.
import ../drill/faults { Fault }
import ../drill/record { Record }
import ../drill/rulebook { Pitfall, formulas, pitfalls }
import ../drill/rules { Rule }
import ./formula { Equation, Formula }

pub view Rulebook(record: Record, on.drill: Rule) {
  <p class="lead">
    "The rules, and the {Fault.all.size} faulty ones that a wrong answer is tried against. "
    "Here u and v depend on x, and a, c and n are constants."
  </p>
  for rule in Rule.all {
    <section aria-label={rule.title} id="about-{rule.name}">
      <div class="truths">
        <header>
          <h2>{rule.title}</h2>
          <button class="small" aria-label="Drill {rule.title}" on.click={on.drill(rule)}>
            "Drill"
          </button>
        </header>
        for i, statement in formulas(rule) key i {
          <Equation subject={statement.subject} slope={statement.truly()}/>
        }
      </div>
      <ul>
        for pitfall in pitfalls(rule) {
          <Example pitfall={pitfall} times={record.times_made(pitfall.fault)}/>
        }
      </ul>
    </section>
  }
}

view Example(pitfall: Pitfall, times: Int) {
  <li>
    <h3>
      {pitfall.fault.title}
      if times > 0 {
        <span class="made">"You, {times.with_noun("time", "times")}"</span>
      }
    </h3>
    <Equation subject={pitfall.question} slope={pitfall.right}/>
    <span class="not"><small>"not"</small><Formula expr={pitfall.wrong}/></span>
  </li>
}
