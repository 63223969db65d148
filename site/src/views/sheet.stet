// The question that's being asked, and whatever comes of answering it.
import icons { Icon }
import ../drill/diagnosis { Diagnosis }
import ../drill/ladder { Ladder, rung_count }
import ../drill/marking { Marked }
import ../drill/session { Move, Origin }
import ../math/expr { Place }
import ../math/notation { written }
import ../state
import ./answer { AnswerForm }
import ./closer { Closer, Solution }
import ./formula { Differentiate, Formula }
import ./verdict { Findings, headline }
import ./welcome { Welcome }

pub view Sheet() {
  // After a reload, trying again starts from the answer that was saved.
  var draft: Text = if state.session.stage is :answered(typed) { typed } else { "" }

  fn fill_in(text: Str) {
    @draft = text
    Window.focus("answer")
  }

  <article class="sheet">
    <div class="paper">
      <p class="topic">{topic(state.session.origin)}</p>
      <Question/>
      if state.marked is some(marked) {
        <p class="given" class.is-right={marked.verdict is :right}>
          <small>"You wrote"</small>
          <Formula expr={marked.answer}/>
        </p>
      }
    </div>
    <div class="work">
      if state.marked is some(marked) {
        <Outcome marked={marked}/>
      } else if state.session.stage is not :asking {
        // An answer that an earlier version marked may get no verdict now, and comes here too.
        <Shown/>
      } else {
        <AnswerForm draft={edit @draft}/>
        <footer>
          <button class="ghost" on.click={state.play(:show_solution)}>"Show the solution"</button>
          <Skip/>
        </footer>
      }
    </div>
  </article>
  if state.session.number == 1 and state.session.stage is :asking {
    <Welcome on.fill={fill_in(value)}/>
  }
}

fn topic(origin: Origin) -> Text {
  match origin {
    :rule(rule) => rule.title
    :own => "Your own expression"
    :step(_, _) => "Taking it apart: one part alone"
    :rung(ladder) if ladder.step == 0 => "Rung 1 of {rung_count}: the piece alone"
    :rung(ladder) => "Rung {ladder.step + 1} of {rung_count}: the piece inside something larger"
  }
}

// A slip is highlighted boldly. Otherwise a rung's piece is, faintly, to show where it has got to.
view Question() {
  live slipped: List<Place> = state.diagnosis.map(slip => slip.place)
  live carried: List<Place> = match state.session.origin {
    :rung(ladder) if ladder.step > 0 => [ladder.place_in(ladder.step)]
    else => []
  }

  <Differentiate
    class="question"
    class.faint={@slipped.is_empty()}
    style.--length={written(state.session.question).size}
    expr={state.session.question}
    highlights={if @slipped.is_empty() { @carried } else { @slipped }}
  />
}

view Outcome(marked: Marked) {
  <header class="outcome" class.is-right={marked.verdict is :right}>
    <h2 id="outcome">
      <Icon name={if marked.verdict is :right { icons.circle_check } else { icons.search }}/>
      if marked.verdict is :right and is_top_rung(state.session.origin) {
        "Right, and that's the top of the ladder"
      } else {
        "{headline(marked)}"
      }
    </h2>
    match marked.verdict {
      :right => <Onward move={:next}>{next_label(state.session.ladders)}</Onward>
      :wrong(_, _) if is_up_next(state.diagnosis, state.session.ladders) => {
        <Onward move={:next}>"Try that piece alone"</Onward>
      }
      :wrong(_, _) => {
        <Skip/>
        <Onward move={:try_again}>"Try again"</Onward>
      }
    }
  </header>
  <Findings question={state.session.question} marked={marked}/>
  <Closer question={state.session.question} marked={marked} diagnosis={state.diagnosis}/>
}

view Shown() {
  <header class="outcome is-shown">
    <h2 id="outcome">"From the inside out"</h2>
    if state.session.origin is :rung(_) {
      <Skip/>
      <Onward move={:try_again}>"Now try it"</Onward>
    } else {
      <Onward move={:next}>{next_label(state.session.ladders)}</Onward>
    }
  </header>
  <Solution question={state.session.question}/>
}

// A saved answer that an earlier version couldn't diagnose has started no ladder.
fn is_up_next(diagnosis: Diagnosis, ladders: [Ladder]) -> Bool {
  diagnosis.first() is some(slip) and ladders.first()?.piece == slip.piece
}

fn is_top_rung(origin: Origin) -> Bool { origin is :rung(ladder) and ladder.climbed() is none }

fn next_label(ladders: [Ladder]) -> Str {
  if ladders.is_empty() { "Next question" } else { "Next rung" }
}

view Skip() {
  if state.session.origin is :rung(_) {
    <button class="ghost" on.click={state.play(:leave_ladder)}>"Leave this ladder"</button>
  } else {
    <button class="ghost" on.click={state.play(:next)}>"Skip"</button>
  }
}

// It takes the focus, so that Enter goes on, and a screen reader reads the outcome with it.
view Onward(move: Move, children: view()) {
  <button class="primary" aria-describedby="outcome" autofocus on.click={state.play(move)}>
    children()
    <Icon name={icons.corner_down_left}/>
  </button>
}
