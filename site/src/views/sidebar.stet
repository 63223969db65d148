// Beside the question: the ladder that's being climbed, and the rules to choose from.
import icons { Icon }
import ../drill/ladder { Ladder, rung_count }
import ../drill/record { Strength, full_strength }
import ../drill/rules { Rule }
import ../state
import ./formula { Formula }
import ./own { OwnDialog }

pub view Sidebar() {
  <aside>
    if state.session.ladders.first() is some(ladder) {
      <Rungs ladder={ladder} waiting={state.session.ladders.size - 1}/>
    }
    <RulePicker/>
  </aside>
}

view Rungs(ladder: Ladder, waiting: Int) {
  <section class="ladder" aria-label="Ladder">
    <h2>"Your ladder"</h2>
    <p class="muted">
      "{ladder.fault?.title else "Found by taking an answer apart"}. "
      "The piece comes alone, and then nested."
    </p>
    <ol>
      for step in 0..rung_count {
        <li class.climbed={step < ladder.step} aria-current={if step == ladder.step { "step" }}>
          <span class="knot">
            if step < ladder.step {
              <Icon name={icons.check}/>
              <span class="sr-only">"Climbed"</span>
            } else {
              "{step + 1}"
            }
          </span>
          <Formula expr={ladder.rungs()[step]} highlights={[ladder.place_in(step)]}/>
        </li>
      }
    </ol>
    if waiting > 0 {
      <p class="muted waiting">"Then {waiting.with_noun("more ladder", "more ladders")}."</p>
    }
  </section>
}

view RulePicker() {
  var is_typing_own = false

  <section class="picker" aria-label="Rules">
    <h2>"What to drill"</h2>
    <Choice rule={none}>"A mix, leaning to weak rules"</Choice>
    for rule in Rule.all {
      <Choice rule={rule}>
        <span>{rule.title}</span>
        <Pips strength={state.session.record.strength(rule)}/>
      </Choice>
    }
    <button class="plain" on.click={@is_typing_own = true}>
      "An expression of your own…"
      <Icon name={icons.pencil_line}/>
    </button>
    <p class="muted">
      "A rule earns a dot for a question that's right first time, or for a slip's whole ladder. "
      "A slip costs one. More dots bring harder questions."
    </p>
  </section>
  if @is_typing_own { <OwnDialog on.close={@is_typing_own = false}/> }
}

view Choice(rule: Rule?, children: view()) {
  <button
    class="plain"
    aria-pressed={state.session.chosen_rule == rule}
    on.click={state.play(:choose(rule))}
  >
    children()
  </button>
}

view Pips(strength: Strength) {
  <span class="pips" role="img" aria-label="{strength} of {full_strength}">
    for pip in 0..full_strength { <i class.lit={pip < strength}></i> }
  </span>
}
