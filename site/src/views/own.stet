// Lets someone be drilled on an expression of their own, such as one from a change under review.
import widgets/dialog
import ../drill/questions { read_own }
import ../math/parse { reading }
import ../state
import ./formula { Differentiate }

pub view OwnDialog(on.close) {
  var text = ""
  var complaint: Text? = none

  fn ask() {
    question = read_own(@text) catch problem {
      @complaint = problem.advice
      return
    }

    state.play(:ask_own(question))
    on.close()
    Window.focus("answer")
  }

  <dialog.Dialog aria-label="Your own expression" on.close={on.close()}>
    <form on.submit={ask()}>
      <h2>"Your own expression"</h2>
      <label>
        "Expression in x"
        <input
          placeholder="x e^(-x^2)"
          autocomplete="off"
          autocapitalize="off"
          spellcheck="false"
          autofocus
          value={edit @text}
          on.input={@complaint = none}
        />
      </label>
      <div class="asked">
        if reading(@text) is some(expr) { <Differentiate expr={expr}/> }
        if @complaint is some(advice) { <p class="danger" role="alert">{advice}</p> }
      </div>
      <footer>
        <button type="button" class="ghost" on.click={on.close()}>"Cancel"</button>
        <button class="primary">"Ask me this"</button>
      </footer>
    </form>
  </dialog.Dialog>
}
