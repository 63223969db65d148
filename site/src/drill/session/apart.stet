// Asking the steps of a search, and telling it what came of them.
part of session

// If the question is a step, this tells its search what came of it.
fn Session.reply(edit self, edit rng: Rng, reply: Reply) {
  proved require @stage is not :asking
  claim gain_only(question_missed(old self), old @ladders, @ladders)
  claim if reply is :diagnosed or old @origin is not :step(_, _) {
    identical(@ladders, old @ladders)
  }

  :step(search, place) = @origin else return
  @follow(edit rng, search.after(reply), copy place)
}

// A piece's ladder starts the moment that it's found, so that leaving then can't lose it.
fn Session.follow(edit self, edit rng: Rng, take search: Search, take place: Place) {
  proved require @stage is not :asking
  claim gain_only(question_missed(old self), old @ladders, @ladders)

  if search.progress is :found {
    piece = search.suspect.expr
    mistake = if search.mistake is some(typed) { reading(typed) } else { none }
    ladder = Ladder.for_found(edit rng, piece, mistake, ladder_of(piece, @ladders))
    @ladders = with_in_front(ladder, @to_bring_back(), @ladders)
  }

  @origin = :step(search, place)
}

fn Session.ask_next_part(edit self) {
  if @search() is some(search) and search.progress is :next(part) {
    @ask(part.expr, :step(search, part.place))
  }
}
