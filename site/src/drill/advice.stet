// What to tell someone who has made each fault.
import ./faults { Fault }

pub table advice(fault: Fault) -> Str {
  :inner_forgotten      => "The inside changes too, so multiply by its derivative."
  :inner_moved_inside   => "The inside stays as it is. Its derivative goes outside, as a factor."
  :inner_replaced       => "The outer derivative is taken at the whole inside, and not at x."
  :outer_kept           => "Differentiate the outer function first, and then multiply."
  :inner_as_factor      => "The extra factor is the inside's derivative, and not the inside."
  :inner_divided        => "Dividing by it belongs to integration. Here you multiply."
  :factor_by_factor     => "The factors take turns. One is differentiated while the other waits."
  :first_term_only      => "The second factor changes too, and needs a term of its own."
  :second_term_only     => "The first factor changes too, and needs a term of its own."
  :product_minus        => "A product's two terms are added. The minus belongs to quotients."
  :product_as_sum       => "Each derivative is multiplied by the other factor."
  :top_over_bottom      => "A quotient has two terms on top, over the square of the bottom."
  :terms_swapped        => "The top's derivative comes first. The other way round flips the sign."
  :quotient_plus        => "A growing bottom shrinks the fraction, so its term is subtracted."
  :bottom_not_squared   => "The two terms go over the square of the bottom."
  :bottom_lost          => "The two terms are right, but they go over the square of the bottom."
  :bottom_held_still    => "The bottom changes too, and needs a term of its own."
  :exponent_not_lowered => "Once the exponent is brought down, it's lowered by one."
  :exponent_left_up     => "The exponent comes down as a factor. For a square root, that's ½."
  :exponent_raised      => "An exponent always goes down by one, so −3 becomes −4."
  :power_integrated     => "That's the integral. Multiply by the exponent, and lower it."
  :reciprocal_sign      => "One over something is its power −1, which brings down a minus."
  :reciprocal_to_log    => "That's the other direction. The logarithm's derivative is the reciprocal."
  :sine_sign            => "Sine is rising at 0, so its derivative is plus cosine."
  :cosine_sign          => "Each function that starts with “co” has a minus in its derivative."
  :secant_not_squared   => "Tangent and cotangent are quotients, so their derivatives are squares."
  :tangent_for_secant   => "Tangent gives sec², and secant gives sec times tan."
  :exponential_as_power => "The power rule needs a constant exponent, and this one has x in it."
  :base_log_lost        => "Only eˣ is its own derivative. Any other base brings its logarithm."
  :base_log_divided     => "Dividing by it belongs to integration. Here you multiply."
  :base_held_still      => "The base changes too, and needs a term of its own."
  :log_inverted         => "The logarithm disappears, and leaves one over what was inside it."
  :log_integrated       => "That's the integral. The derivative is one over what was inside."
  :arc_sign_inside      => "Arctangent adds the square. Arcsine and arccosine subtract it."
  :arc_root             => "Arcsine and arccosine have a square root. Arctangent has none."
  :arcs_swapped         => "Arcsine rises and arccosine falls, so arccosine has the minus."
  :constant_kept        => "A constant term doesn't change, so its derivative is 0."
  :factor_dropped       => "A constant that multiplies or divides stays where it is."
  :minus_lost           => "A minus sign carries through to the derivative."
  :x_kept               => "The derivative of x is 1, so only the constant is left."
  :multiple_vanished    => "Only a constant on its own vanishes. One that multiplies stays."
  :constant_as_variable => "With no x in it, it's just a number, so its derivative is 0."
}
