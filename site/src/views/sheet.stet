// The question that's being asked, and whatever comes of answering it.
import ../state
import ./answer { AnswerForm }
import ./formula { Differentiate, Formula }

pub view Sheet() {
  var draft = ""

  <article class="sheet">
    <div class="paper">
      <Differentiate class="question" expr={state.session.question}/>
    </div>
    <div class="work">
      if state.marked is some(marked) {
        <p class="given">"= " <Formula expr={marked.answer}/></p>
        <h2>
          if marked.verdict is :right { "Right" } else { "Not quite" }
        </h2>
        <button class="primary" autofocus on.click={state.play(:next)}>"Next question"</button>
      } else {
        <AnswerForm draft={edit @draft}/>
      }
    </div>
  </article>
}
