// The question that's being asked, and whatever comes of answering it.
import icons { Icon }
import ../drill/diagnosis { Diagnosis }
import ../drill/ladder { Ladder, rung_count }
import ../drill/marking { Marked }
import ../drill/search { Search }
import ../drill/session { Move, Origin, Session }
import ../math/expr { Expr, Place }
import ../math/notation { written }
import ../state
import ./answer { AnswerForm }
import ./apart { FoundPiece, RightAnswers, Whole }
import ./closer { Closer, Solution }
import ./formula { Differentiate, Formula }
import ./plot { Plot }
import ./verdict { Findings, headline }
import ./welcome { Welcome }

pub view Sheet() {
  // After a reload, trying again starts from the answer that was saved.
  var draft: Text = if state.session.stage is :answered(typed) { typed } else { "" }

  live search = state.session.search()

  fn fill_in(text: Str) {
    @draft = text
    Window.focus("answer")
  }

  <article class="sheet">
    <div class="paper">
      <p class="topic">{topic(state.session.origin)}</p>
      if @search is some(search) and search.progress is :found {
        <Posed question={search.whole} highlights={[search.suspect.place]} is_faint={false}/>
      } else {
        <Question/>
      }
    </div>
    <div class="work">
      if @search is some(search) and search.progress is :found {
        <Found search={search}/>
      } else if @search is some(search) and search.progress is :next(_) {
        <Step search={search} draft={edit @draft}/>
      } else if state.marked is some(marked) {
        <Outcome marked={marked}/>
      } else if state.session.stage is not :asking {
        // An answer that an earlier version marked may get no verdict now, and comes here too.
        <Shown/>
      } else {
        <AnswerForm draft={edit @draft}/>
        <footer>
          <button class="ghost" on.click={state.play(:show_solution)}>"Show the solution"</button>
          <Skip/>
        </footer>
      }
    </div>
  </article>
  if state.session.number == 1 and state.session.stage is :asking {
    <Welcome on.fill={fill_in(value)}/>
  }
}

fn topic(origin: Origin) -> Text {
  match origin {
    :rule(rule) => rule.title
    :own => "Your own expression"
    :missed => "The one you missed"
    :step(search, _) if search.progress is :found => "Taken apart"
    :step(_, _) => "Taking it apart: one part alone"
    :rung(ladder) if ladder.step == 0 => "Rung 1 of {rung_count}: the piece alone"
    :rung(ladder) => "Rung {ladder.step + 1} of {rung_count}: the piece inside something larger"
  }
}

// A slip is highlighted boldly. Otherwise a rung's piece is, faintly, to show where it has got to.
view Question() {
  live slipped: List<Place> = state.diagnosis.map(slip => slip.place)
  live carried: List<Place> = match state.session.origin {
    :rung(ladder) if ladder.step > 0 => [ladder.place_in(ladder.step)]
    else => []
  }

  if state.session.origin is :step(search, place) { <Whole question={search.whole} place={place}/> }
  <Posed
    question={state.session.question}
    highlights={if @slipped.is_empty() { @carried } else { @slipped }}
    is_faint={@slipped.is_empty()}
  />
  if state.marked is some(marked) {
    <p class="given" class.is-right={marked.verdict is :right}>
      <small>"You wrote"</small>
      <Formula expr={marked.answer}/>
    </p>
  }
}

view Posed(question: Expr, highlights: List<Place>, is_faint: Bool) {
  <Differentiate
    class="question"
    class.faint={is_faint}
    style.--length={written(question).size}
    expr={question}
    highlights={highlights}
  />
}

// The headline, with the buttons that lead on from it. It takes its color from any verdict.
view Heading(title: Str, children: view()) {
  live is_right = state.marked?.verdict is some(:right)

  <header class="outcome" class.is-right={@is_right} class.is-shown={state.marked is none}>
    <h2 id="outcome">
      if state.marked is not none {
        <Icon name={if @is_right { icons.circle_check } else { icons.search }}/>
      }
      "{title}"
    </h2>
    <div class="buttons">children()</div>
  </header>
}

view Outcome(marked: Marked) {
  live is_at_top = marked.verdict is :right and is_top_rung(state.session.origin)

  <Heading
    title={if @is_at_top { "Right, and that's the top of the ladder" } else { headline(marked) }}
  >
    match marked.verdict {
      :right => <Onward move={:next}>{next_label(state.session)}</Onward>
      :wrong(_, _) if is_up_next(state.diagnosis, state.session.ladders) => {
        <Onward move={:next}>"Try that piece alone"</Onward>
      }
      // An update may have changed the verdict on the step that ended a search.
      :wrong(_, _) if state.session.origin is :step(_, _) => {
        <Onward move={:next}>{next_label(state.session)}</Onward>
      }
      :wrong(_, []) => {
        <Skip/>
        <button class="ghost" on.click={state.play(:try_again)}>"Try again"</button>
        <Onward move={:take_apart}>"Take it apart"</Onward>
      }
      :wrong(_, _) => {
        <Skip/>
        <Onward move={:try_again}>"Try again"</Onward>
      }
    }
  </Heading>
  <Findings question={state.session.question} marked={marked}/>
  <Closer question={state.session.question} marked={marked} diagnosis={state.diagnosis}/>
}

view Shown() {
  <Heading title="From the inside out">
    if state.session.origin is :rung(_) {
      <Skip/>
      <Onward move={:try_again}>"Now try it"</Onward>
    } else {
      <Onward move={:next}>{next_label(state.session)}</Onward>
    }
  </Heading>
  <Solution question={state.session.question}/>
}

// A step of a search that's going on. A solution or the slips tried would give the next one away.
view Step(search: Search, edit draft: Text) {
  if state.session.stage is :asking {
    <AnswerForm draft={edit @draft}/>
    <footer>
      <button class="ghost" on.click={state.play(:dont_know)}>"I don't know"</button>
      <Stop/>
    </footer>
  } else {
    <Heading title={state.marked.map(marked => headline(marked)) else "That part is answered"}>
      <Stop/>
      <Onward move={:next_part}>"Next part"</Onward>
    </Heading>
  }
  if state.marked is some(marked) {
    <Findings question={state.session.question} marked={marked}/>
  }
  <RightAnswers title="Right so far" answers={search.solved}/>
  if state.marked is some(marked) {
    <Plot question={state.session.question} marked={marked}/>
  }
}

view Stop() {
  <button class="ghost" on.click={state.play(:next)}>"Stop"</button>
}

view Found(search: Search) {
  live title = match state.marked?.verdict {
    none => "The piece is found"
    some(:right) => "Right, and the piece is found"
    some(:wrong(_, _)) => "Not right, and the piece is found"
  }

  <Heading title={@title}>
    <Onward move={:next}>"Try that piece alone"</Onward>
  </Heading>
  <FoundPiece search={search} marked={state.marked}/>
}

// A saved answer that an earlier version couldn't diagnose has started no ladder.
fn is_up_next(diagnosis: Diagnosis, ladders: [Ladder]) -> Bool {
  diagnosis.first() is some(slip) and ladders.first()?.piece == slip.piece
}

fn is_top_rung(origin: Origin) -> Bool { origin is :rung(ladder) and ladder.climbed() is none }

fn next_label(session: Session) -> Str {
  if not session.ladders.is_empty() { return "Next rung" }
  if session.due.is_empty() { "Next question" } else { "Back to the question" }
}

view Skip() {
  if state.session.origin is :rung(_) {
    <button class="ghost" on.click={state.play(:leave_ladder)}>"Leave this ladder"</button>
  } else {
    <button class="ghost" on.click={state.play(:next)}>"Skip"</button>
  }
}

// It takes the focus, so that Enter goes on, and a screen reader reads the outcome with it.
view Onward(move: Move, children: view()) {
  <button class="primary" aria-describedby="outcome" autofocus on.click={state.play(move)}>
    children()
    <Icon name={icons.corner_down_left}/>
  </button>
}
