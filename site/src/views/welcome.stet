// Says how the drill works, until the first question has been dealt with.

// It's the opening question's derivative, with the inner derivative of sin(3x) forgotten.
const typical_slip = "2x sin(3x) + x^2 cos(3x)"

pub view Welcome(on.fill: Text) {
  <section aria-label="How it works">
    <ol>
      <li>
        <h2>"Answer in any form"</h2>
        <p>"Answers are compared by their values, so there's never a need to simplify."</p>
      </li>
      <li>
        <h2>"See where it went wrong"</h2>
        <p>"Faulty rules are replayed at each part, until one gives just what you wrote."</p>
      </li>
      <li>
        <h2>"Climb back up"</h2>
        <p>"That piece is asked alone, and then inside larger and larger expressions."</p>
      </li>
    </ol>
    <p>
      "Just looking? "
      <button class="link" on.click={on.fill(typical_slip)}>
        "Fill in a typical wrong answer"
      </button>
      ", and check it."
    </p>
  </section>
}
