// Answers and wording that the drill's tests and the page's share.
import ../math/notation { written }
import ./diagnosis { Slip }

// Two wrong answers to the first question, which is x² sin(3x).
pub const inner_forgotten = "2x sin(3x) + x^2 cos(3x)"
pub const no_usual_slip = "2x sin(3x) + 6x^2 cos(3x)"

pub fn described(slip: Slip) -> Text { "{slip.fault.name} at {written(slip.piece)}" }
