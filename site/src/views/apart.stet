// What the page shows of a search: where a step is, the step itself, what's right so far, and the
// piece that's found.
import ../drill/marking { Marked }
import ../drill/search { Search, Solved }
import ../drill/statement { Statement }
import ../math/expr { Expr, Place }
import ../math/parse { reading }
import ../state
import ./controls { Asking, Heading, Onward }
import ./formula { Differentiate, Equation, Formula }
import ./plot { Plot }
import ./verdict { Findings, TrueRule, headline }

pub view Whole(question: Expr, place: Place) {
  <p class="whole">
    <small>"A part of"</small>
    <Differentiate expr={question} highlights={[place]}/>
  </p>
}

// A step of a search that's going on. A solution or the slips tried would give the next one away.
pub view SearchStep(search: Search, edit draft: Text) {
  if state.session.stage is :asking {
    <Asking draft={edit @draft}>
      <button class="ghost" on.click={state.play(:dont_know)}>"I don't know"</button>
      <Stop/>
    </Asking>
  } else {
    <Heading title={state.marked.map(marked => headline(marked)) else "That part is answered"}>
      <Stop/>
      <Onward move={:next_part}>"Next part"</Onward>
    </Heading>
  }
  if state.marked is some(marked) {
    <Findings question={state.session.question} marked={marked}/>
  }
  <RightAnswers title="Right so far" answers={search.solved}/>
  if state.marked is some(marked) {
    <Plot question={state.session.question} marked={marked}/>
  }
}

view Stop() {
  <button class="ghost" on.click={state.play(:next)}>"Stop"</button>
}

pub view Found(search: Search) {
  live title = match state.marked?.verdict {
    none => "The piece is found"
    some(:right) => "Right, and the piece is found"
    some(:wrong(_, _)) => "Not right, and the piece is found"
  }

  <Heading title={@title}>
    <Onward move={:next}>"Try that piece alone"</Onward>
  </Heading>
  <FoundPiece search={search} marked={state.marked}/>
}

// `marked` is the answer that led to it, if any did. A right one is listed with the other parts.
view FoundPiece(search: Search, marked: Marked?) {
  live piece = search.suspect.expr

  <section class="found">
    <h3>"The piece to practice is " <Formula class="piece" expr={@piece} highlights={[[]]}/></h3>
    <TrueRule statement={Statement(@piece)}/>
  </section>
  <RightAnswers title="Your right answers for its parts" answers={search.solved_in_suspect()}/>
  if marked is some(last) and last.verdict is :wrong(_, []) {
    <p class="mistake">"For that piece you wrote " <Formula expr={last.answer}/></p>
    <Findings question={@piece} marked={last}/>
    <Plot question={@piece} marked={last}/>
  }
}

view RightAnswers(title: Str, answers: List<Solved>) {
  if not answers.is_empty() {
    <section class="solved">
      <h3>{title}</h3>
      <ul>
        for i, solved in answers key i {
          <li>
            if reading(solved.typed) is some(slope) {
              <Equation subject={solved.part} slope={slope}/>
            } else {
              // An earlier version may have read what this one doesn't.
              <Differentiate expr={solved.part}/>" = {solved.typed}"
            }
          </li>
        }
      </ul>
    </section>
  }
}
