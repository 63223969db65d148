// The field that an answer is typed in, with a preview of how it's being read.
import ../drill/marking { Unmarked }
import ../math/evidence { with_minus }
import ../math/parse { reading }
import ../state
import ./formula { Formula }

pub view AnswerForm(edit draft: Text) {
  // The complaint goes as soon as the text that it's about is changed.
  var refused: (Text, Unmarked)? = none

  fn check() {
    @refused = state.play(:answer(@draft)).map(reason => (@draft, reason))
    if @refused is not none { Window.focus("answer") }
  }

  <form on.submit={check()}>
    <div class="field">
      <span class="equals" aria-hidden="true">"="</span>
      <input
        id="answer"
        aria-label="Your derivative"
        aria-describedby="reading"
        placeholder="Type the derivative"
        autocomplete="off"
        autocapitalize="off"
        spellcheck="false"
        autofocus
        value={edit @draft}
      />
      <button class="primary">"Check"</button>
    </div>
    <div id="reading">
      if reading(@draft) is some(expr) {
        <span class="muted">"Read as"</span>
        <Formula class="preview" expr={expr}/>
      } else {
        <span class="muted">
          "Write it like " <code>"3x^2 sin(2x)"</code> ", " <code>"e^(-x)/sqrt(x)"</code> " or "
          <code>"2**x * log(2)"</code> "."
        </span>
      }
    </div>
    if @refused is some((text, reason)) and text == @draft { <Complaint reason={reason}/> }
  </form>
}

view Complaint(reason: Unmarked) {
  <p class="complaint" role="alert">
    match reason {
      :unreadable(advice) => "{advice}"
      :needs_brackets(meant) => {
        "That can be read two ways. Did you mean " <Formula expr={meant}/> "? Add brackets to say."
      }
      :rounded => "That's close, but a decimal in it looks rounded. Write it exactly, like 1/3 or ln(2)."
      :too_few_points => "That's undefined almost everywhere that the question is defined."
      :too_large(x) => {
        "At x = {with_minus("{x}")} that differs from the true slope, but the numbers there are too large to work out, so it can't be marked."
      }
    }
    <small>"Your record hasn't changed."</small>
  </p>
}
