// The question that's being asked, and whatever comes of answering it.
import ../drill/diagnosis { Diagnosis }
import ../drill/ladder { Ladder, rung_count }
import ../drill/marking { Marked }
import ../drill/session { Origin, Session }
import ../math/expr { Expr, Place }
import ../math/notation { written }
import ../state
import ./apart { Found, SearchStep, Whole }
import ./closer { Closer, Solution }
import ./controls { Asking, Heading, Onward }
import ./formula { Differentiate, Formula }
import ./verdict { Findings, headline }
import ./welcome { Welcome }

pub view Sheet() {
  // After a reload, trying again starts from the answer that was saved.
  var draft: Text = if state.session.stage is :answered(typed) { typed } else { "" }

  fn fill_in(text: Str) {
    @draft = text
    Window.focus("answer")
  }

  <article class="sheet">
    if state.session.search() is some(search) and search.progress is :found {
      <Paper>
        <Posed question={search.whole} highlights={[copy search.suspect.place]} is_faint={false}/>
      </Paper>
      <div class="work"><Found search={search}/></div>
    } else {
      <Paper><Question/></Paper>
      <div class="work"><Work draft={edit @draft}/></div>
    }
  </article>
  if state.session.number == 1 and state.session.stage is :asking {
    <Welcome on.fill={fill_in(value)}/>
  }
}

view Paper(children: view()) {
  <div class="paper">
    <p class="topic">{topic(state.session.origin)}</p>
    children()
  </div>
}

fn topic(origin: Origin) -> Text {
  match origin {
    :rule(rule) => rule.title
    :own => "Your own expression"
    :missed => "The one you missed"
    :step(search, _) if search.progress is :found => "Taken apart"
    :step(_, _) => "Taking it apart: one part alone"
    :rung(ladder) if ladder.step == 0 => "Rung 1 of {rung_count}: the piece alone"
    :rung(ladder) => "Rung {ladder.step + 1} of {rung_count}: the piece inside something larger"
  }
}

// A slip is highlighted boldly. Otherwise a rung's piece is, faintly, to show where it has got to.
view Question() {
  live slipped: List<Place> = state.diagnosis.map(slip => slip.place)
  live carried: List<Place> = match state.session.origin {
    :rung(ladder) if ladder.step > 0 => [ladder.place_in(ladder.step)]
    else => []
  }

  if state.session.origin is :step(search, place) { <Whole question={search.whole} place={place}/> }
  <Posed
    question={state.session.question}
    highlights={if @slipped.is_empty() { @carried } else { @slipped }}
    is_faint={@slipped.is_empty()}
  />
  if state.marked is some(marked) {
    <p class="given" class.is-right={marked.verdict is :right}>
      <small>"You wrote"</small>
      <Formula expr={marked.answer}/>
    </p>
  }
}

view Posed(question: Expr, highlights: List<Place>, is_faint: Bool) {
  <Differentiate
    class="question"
    class.faint={is_faint}
    style.--length={written(question).size}
    expr={question}
    highlights={highlights}
  />
}

// What's below the question: the field to answer it in, or what came of it.
view Work(edit draft: Text) {
  if state.session.search() is some(search) and search.progress is :next(_) {
    <SearchStep search={search} draft={edit @draft}/>
  } else if state.marked is some(marked) {
    <Answered marked={marked}/>
  } else if state.session.stage is not :asking {
    // An answer that an earlier version marked may get no verdict now, and comes here too.
    <Shown/>
  } else {
    <Asking draft={edit @draft}>
      <button class="ghost" on.click={state.play(:show_solution)}>"Show the solution"</button>
      <Skip/>
    </Asking>
  }
}

view Answered(marked: Marked) {
  live is_at_top = marked.verdict is :right and is_top_rung(state.session.origin)

  <Heading
    title={if @is_at_top { "Right, and that's the top of the ladder" } else { headline(marked) }}
  >
    match marked.verdict {
      :right => <Onward move={:next}>{next_label(state.session)}</Onward>
      :wrong(_, _) if is_up_next(state.diagnosis, state.session.ladders) => {
        <Onward move={:next}>"Try that piece alone"</Onward>
      }
      // An update may have changed the verdict on the step that ended a search.
      :wrong(_, _) if state.session.origin is :step(_, _) => {
        <Onward move={:next}>{next_label(state.session)}</Onward>
      }
      :wrong(_, []) => {
        <Skip/>
        <button class="ghost" on.click={state.play(:try_again)}>"Try again"</button>
        <Onward move={:take_apart}>"Take it apart"</Onward>
      }
      :wrong(_, _) => {
        <Skip/>
        <Onward move={:try_again}>"Try again"</Onward>
      }
    }
  </Heading>
  <Findings question={state.session.question} marked={marked}/>
  <Closer question={state.session.question} marked={marked} diagnosis={state.diagnosis}/>
}

view Shown() {
  <Heading title="From the inside out">
    if state.session.origin is :rung(_) {
      <Skip/>
      <Onward move={:try_again}>"Now try it"</Onward>
    } else {
      <Onward move={:next}>{next_label(state.session)}</Onward>
    }
  </Heading>
  <Solution question={state.session.question}/>
}

// A saved answer that an earlier version couldn't diagnose has started no ladder.
fn is_up_next(diagnosis: Diagnosis, ladders: [Ladder]) -> Bool {
  diagnosis.first() is some(slip) and ladders.first()?.piece == slip.piece
}

fn is_top_rung(origin: Origin) -> Bool { origin is :rung(ladder) and ladder.climbed() is none }

fn next_label(session: Session) -> Str {
  if not session.ladders.is_empty() { return "Next rung" }
  if session.due.is_empty() { "Next question" } else { "Back to the question" }
}

view Skip() {
  if state.session.origin is :rung(_) {
    <button class="ghost" on.click={state.play(:leave_ladder)}>"Leave this ladder"</button>
  } else {
    <button class="ghost" on.click={state.play(:next)}>"Skip"</button>
  }
}
