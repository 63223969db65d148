// Finds where an answer went wrong, by replaying faulty rules at each part of the question.
import ../math/compare { are_both_defined, are_far_apart, compare, differ_at }
import ../math/derivative { derivative, shape_with }
import ../math/evaluate { evaluate }
import ../math/expr { Expr, Place }
import ../math/points { domain }
import ./faults { Fault, faulty_slope, leaves_constants_in_doubt }

// One fault, made at one part of a question.
pub data Slip { fault: Fault, place: Place, piece: Expr }

// Slips that together give someone's answer.
pub type Diagnosis = List<Slip>

// The derivative that someone gets by making just these slips, and following the true rules
// everywhere else. It's none if they can't all be made.
pub fn replay(question: Expr, slips: [Slip]) -> Expr? {
  if slips.any(slip => is_out_of_place(question, slip)) { return none }
  replay_at(question, [], slips)
}

// Other faults depend only on their own part, but a constant's also depends on what's round it.
fn is_out_of_place(question: Expr, slip: Slip) -> Bool {
  slip.fault == :constant_as_variable
    and not slip.place.is_empty()
    and question.part_at(slip.place[..slip.place.size - 1]) is some(parent)
    and not leaves_constants_in_doubt(parent)
}

fn replay_at(part: Expr, place: Place, slips: [Slip]) -> Expr? {
  var slopes = List<Expr>()
  for position, operand in part.operands() {
    slopes.push(try replay_at(operand, copy place + [position], slips))
  }

  faults = slips.filter(slip => slip.place == place).map(slip => slip.fault)
  faulty_slope(shape_with(part, slopes), faults)
}

pub fn reproduces(question: Expr, slips: [Slip], answer: Expr, points: [F64]) -> Bool {
  claim result
    == (replay(question, slips) is some(replayed)
      and (every x in points { not differ_at(replayed, answer, x) })
      and (every x in points { not are_far_apart(replayed, answer, x) })
      and points.count(x => are_both_defined(replayed, answer, x)) >= 6)

  replay(question, slips) is some(replayed) and compare(replayed, answer, points) is :same
}

// Whether the slip can be made, and spoils the answer. Forgetting the inner derivative of x + 1
// doesn't, so it's never blamed.
pub fn spoils(question: Expr, slip: Slip, points: [F64]) -> Bool {
  claim result
    == (replay(question, [slip]) is some(replayed)
      and any x in points { differ_at(replayed, derivative(question), x) })

  replay(question, [slip]) is some(replayed)
    and compare(replayed, derivative(question), points) is :different(_)
}

// Every fault at every part where it would spoil the answer, likeliest first.
pub fn possible_slips(question: Expr) -> List<Slip> {
  spec within = domain(question)
  claim every slip in result {
    question.part_at(slip.place) == slip.piece and spoils(question, slip, within)
  }

  claim every fault in Fault.all {
    every place in question.places() {
      if question.part_at(place) is some(piece)
          and spoils(question, Slip { fault, place, piece }, within) {
        any slip in result { slip.fault == fault and slip.place == place }
      }
    }
  }

  points = domain(question)
  var slips = List<Slip>()
  for fault in Fault.all {
    for place in question.places() {
      piece = question.part_at(place) else panic("it's one of the question's places")
      slip = Slip { fault, place, piece }
      if spoils(question, slip, points) { slips.push(slip) }
    }
  }

  slips
}

// The simplest diagnoses that give this answer, likeliest first. It tries each slip alone, then any
// two, and then one fault made three times.
pub fn diagnose(question: Expr, answer: Expr) -> List<Diagnosis> {
  spec within = domain(question)
  spec candidates = possible_slips(question)

  // A diagnosis is only given if replaying it gives the answer.
  claim every diagnosis in result { reproduces(question, diagnosis, answer, within) }

  // Nothing is highlighted or blamed but a real part, and a fault that matters there.
  claim every diagnosis in result {
    not diagnosis.is_empty() and every slip in diagnosis {
      question.part_at(slip.place) == slip.piece and spoils(question, slip, within)
    }
  }

  // If one slip is enough, it's found, and nobody is accused of more.
  claim every slip in candidates {
    if reproduces(question, [slip], answer, within) {
      result.has([slip]) and every diagnosis in result { diagnosis.size == 1 }
    }
  }

  // So are any two, and one fault that's made three times.
  claim every pair in pairs(candidates) {
    if reproduces(question, pair, answer, within) {
      not result.is_empty() and every diagnosis in result { diagnosis.size <= 2 }
    }
  }

  claim every three in repeats(candidates) {
    if reproduces(question, three, answer, within) { not result.is_empty() }
  }

  // The page says "one slip, made three times" of any that has more than two.
  claim every diagnosis in result {
    diagnosis.size <= 2 or (diagnosis.size == 3 and is_one_fault(diagnosis))
  }

  (points, slips) = (domain(question), possible_slips(question))
  singles = reproducing(question, slips.map(slip => [slip]), answer, points)
  if not singles.is_empty() { return singles }

  doubles = reproducing(question, pairs(slips), answer, points)
  if not doubles.is_empty() { return doubles }

  reproducing(question, repeats(slips), answer, points)
}

// The tries that give the answer.
fn reproducing(question: Expr, tries: [Diagnosis], answer: Expr, points: [F64]) -> List<Diagnosis> {
  claim every slips in result {
    tries.has(slips) and reproduces(question, slips, answer, points)
  }

  claim every slips in tries {
    if reproduces(question, slips, answer, points) { result.has(slips) }
  }

  // Starting with just the points where the answer can be worked out saves trying thousands of
  // replays at each of the others.
  known = points.filter(x => evaluate(answer, x) is not none)
  shortlist = tries.filter(slips => reproduces(question, slips, answer, known))

  // The others still count, since an answer that's too large to work out there has a size, and a
  // replay's may be plainly different.
  shortlist.filter(slips => reproduces(question, slips, answer, points))
}

spec fn is_one_fault(slips: [Slip]) -> Bool {
  every slip in slips { slip.fault == slips[0].fault }
}

// What one slip makes of the question.
pub data Trial { slip: Slip, result: Expr, is_match: Bool }

// Each slip that `diagnose` tries alone, for someone who wants to see the search.
pub fn trials(question: Expr, answer: Expr) -> List<Trial> {
  points = domain(question)
  possible_slips(question).map(slip => Trial {
    slip,
    result: replay(question, [slip]) else panic("it's a possible slip"),
    is_match: reproduces(question, [slip], answer, points),
  })
}

fn pairs(slips: [Slip]) -> List<Diagnosis> {
  claim every pair in result {
    pair.size == 2 and every slip in pair { slips.has(slip) }
  }

  claim every second in 0..slips.size {
    every first in 0..second { result.has([slips[first], slips[second]]) }
  }

  var found = List<Diagnosis>()
  for second in 0..slips.size {
    for first in 0..second { found.push([slips[first], slips[second]]) }
  }

  found
}

fn repeats(slips: [Slip]) -> List<Diagnosis> {
  claim every three in result {
    three.size == 3 and is_one_fault(three) and every slip in three { slips.has(slip) }
  }

  claim every third in 0..slips.size {
    every second in 0..third {
      every first in 0..second {
        spec three: Diagnosis = [slips[first], slips[second], slips[third]]
        if is_one_fault(three) { result.has(three) }
      }
    }
  }

  var found = List<Diagnosis>()
  for third in 0..slips.size {
    for second in 0..third {
      for first in 0..second {
        invariant has_repeats_before((third, second, first), slips, found)

        if slips[first].fault == slips[second].fault and slips[second].fault == slips[third].fault {
          found.push([slips[first], slips[second], slips[third]])
        }
      }
    }
  }

  found
}

spec fn has_repeats_before(next: (Int, Int, Int), slips: [Slip], found: [Diagnosis]) -> Bool {
  every k in 0..slips.size {
    every j in 0..k {
      every i in 0..j {
        if (k, j, i) < next
            and slips[i].fault == slips[j].fault
            and slips[j].fault == slips[k].fault {
          found.has([slips[i], slips[j], slips[k]])
        }
      }
    }
  }
}
