// The question that's being asked, and whatever comes of answering it.
import icons { Icon }
import ../drill/marking { Marked }
import ../math/expr { Place }
import ../state
import ./answer { AnswerForm }
import ./formula { Differentiate, Formula }
import ./verdict { Findings, headline }

pub view Sheet() {
  var draft = ""

  live slipped_places: List<Place> = if state.marked?.verdict is some(:wrong(_, [diagnosis, ..])) {
    diagnosis.map(slip => slip.place)
  } else {
    []
  }

  <article class="sheet">
    <div class="paper">
      <Differentiate class="question" expr={state.session.question} highlights={@slipped_places}/>
      if state.marked is some(marked) {
        <p class="given" class.is-right={marked.verdict is :right}>
          <small>"You wrote"</small>
          <Formula expr={marked.answer}/>
        </p>
      }
    </div>
    <div class="work">
      if state.marked is some(marked) {
        <Outcome marked={marked}/>
      } else {
        <AnswerForm draft={edit @draft}/>
      }
    </div>
  </article>
}

view Outcome(marked: Marked) {
  <header class="outcome" class.is-right={marked.verdict is :right}>
    <h2 id="outcome">
      <Icon name={if marked.verdict is :right { icons.circle_check } else { icons.search }}/>
      {headline(marked)}
    </h2>
    match marked.verdict {
      :right => <Onward on.click={state.play(:next)}>"Next question"</Onward>
      :wrong(_, []) => <Onward on.click={state.play(:try_again)}>"Try again"</Onward>
      :wrong(_, _) => <Onward on.click={state.play(:next)}>"Try that piece alone"</Onward>
    }
  </header>
  <Findings question={state.session.question} marked={marked}/>
}

// It takes the focus, so that Enter goes on. A screen reader then reads the outcome with it.
view Onward(children: view(), ...button) {
  <button class="primary" aria-describedby="outcome" autofocus ...>
    children()
    <Icon name={icons.corner_down_left}/>
  </button>
}
