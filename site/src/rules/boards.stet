// The released switches and a trial copy of them, as they're saved in the browser.
import json { Json }
import ./board { Board }

// Other files can't write these fields, so the only way to another release is `Boards.releasing`.
pub type Boards { pub readonly released: Board, pub readonly trial: Board }
  claim every method { identical(@released, old @released) }

pub Boards is Json

pub fn Boards.releasing(board: Board) -> Boards {
  claim identical(result.released, board) and identical(result.trial, board)

  Boards { released: board, trial: board }
}

pub fn Boards.set_trial(edit self, trial: Board) {
  claim identical(@trial, trial)

  @trial = trial
}
