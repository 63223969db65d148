// What every kind of question is answered and left by, whether or not it's a step of a search.
import icons { Icon }
import ../drill/session { Move }
import ../state
import ./answer { AnswerForm }

// The field for an answer, with the buttons for going on without one.
pub view Asking(edit draft: Text, children: view()) {
  <AnswerForm draft={edit @draft}/>
  <footer>children()</footer>
}

// The headline, with the buttons that lead on from it. It takes its color from any verdict.
pub view Heading(title: Str, children: view()) {
  live is_right = state.marked?.verdict is some(:right)

  <header class="outcome" class.is-right={@is_right} class.is-shown={state.marked is none}>
    <h2 id="outcome">
      if state.marked is not none {
        <Icon name={if @is_right { icons.circle_check } else { icons.search }}/>
      }
      "{title}"
    </h2>
    <div class="buttons">children()</div>
  </header>
}

// It takes the focus, so that Enter goes on, and a screen reader reads the outcome with it.
pub view Onward(move: Move, children: view()) {
  <button class="primary" aria-describedby="outcome" autofocus on.click={state.play(move)}>
    children()
    <Icon name={icons.corner_down_left}/>
  </button>
}
