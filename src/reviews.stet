// Gathers all that `check` or `grid` finds in a puzzle, and decides whether it's sound.
import ./grid/board
import ./grid/shape { Survey }
import ./recheck { Counted, Findings }

// `grid` does all that `check` does, and surveys the puzzle's shape too.
pub type Scope = check | grid

pub type Review {
  pub readonly found: Findings,
  pub readonly survey: Survey?,  // none under `check`
}
  claim if @survey is some(survey) { survey.board.puzzle == @found.puzzle }

pub fn of(take puzzle: List<Counted>, scope: Scope) -> Review {
  require every counted in puzzle { counted.entry.answer.squares.size > 0 }
  claim if succeeds {
    result.found.puzzle == old puzzle and (result.survey is not none) == (scope == :grid)
  }

  claim fails == (scope == :grid and board.is_too_big(old puzzle))

  survey: Survey? = match scope {
    :check => none
    :grid => shape.survey(board.lay_out(puzzle))
  }

  Review { found: recheck.compare(puzzle), survey }
}

pub fn Review.has_faults(self) -> Bool {
  claim result == not is_sound(self)

  @found.has_faults() or (@survey is some(survey) and survey.has_faults())
}

pub spec fn is_sound(review: Review) -> Bool {
  recheck.is_sound(review.found.puzzle)
    and if review.survey is some(survey) { shape.has_good_shape(survey) } else { true }
}
