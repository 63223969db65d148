// What the page shows of a search: where a step is, what's right so far, and the piece that's
// found.
import ../drill/marking { Marked }
import ../drill/search { Search, Solved }
import ../drill/statement { Statement }
import ../math/expr { Expr, Place }
import ../math/parse { reading }
import ./formula { Differentiate, Equation, Formula }
import ./plot { Plot }
import ./verdict { Findings, TrueRule }

pub view Whole(question: Expr, place: Place) {
  <p class="whole">
    <small>"A part of"</small>
    <Differentiate expr={question} highlights={[place]}/>
  </p>
}

pub view RightAnswers(title: Str, answers: List<Solved>) {
  if not answers.is_empty() {
    <section class="solved">
      <h3>{title}</h3>
      <ul>
        for i, solved in answers key i {
          <li>
            if reading(solved.typed) is some(slope) {
              <Equation subject={solved.part} slope={slope}/>
            } else {
              // An earlier version may have read what this one doesn't.
              <Differentiate expr={solved.part}/>" = {solved.typed}"
            }
          </li>
        }
      </ul>
    </section>
  }
}

// `marked` is the answer that led to it, if any did. A right one is listed with the other parts.
pub view FoundPiece(search: Search, marked: Marked?) {
  live piece = search.suspect.expr

  <section class="found">
    <h3>"The piece to practice is " <Formula class="piece" expr={@piece} highlights={[[]]}/></h3>
    <TrueRule statement={Statement(@piece)}/>
  </section>
  <RightAnswers title="Your right answers for its parts" answers={search.solved_in_suspect()}/>
  if marked is some(last) and last.verdict is :wrong(_, []) {
    <p class="mistake">"For that piece you wrote " <Formula expr={last.answer}/></p>
    <Findings question={@piece} marked={last}/>
    <Plot question={@piece} marked={last}/>
  }
}
