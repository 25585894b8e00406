// What follows from the meanings of a piece's alternatives, and of a firm piece.
import ../firm_rule {
  are_alternatives, are_rests, has_one_exact_or_near_position, stand_without_guesses,
}
import ../match_rule { is_free }
import ../offer_rule { are_the_offers, rests_and_differs }
import ../piece { Piece, Pose }
import ../ticks { Tick }
import ../trial { Trial, lift }
import ../weave { find_repeat }
import ./offers { exact_position_is_free, only_here_is_offered }

// Nobody is shown a choice of positions, exact or near, beside the word "firm".
pub proof fn one_position_is_one_offer(
  piece: Piece,
  pieces: [Piece],
  trial: Trial,
  exact: [Pose],
  poses: [Pose],
) {
  require has_one_exact_or_near_position(piece, pieces) and are_alternatives(exact, piece, pieces)
  require lift(piece, pieces) == trial and are_the_offers(poses, exact, trial)
  claim poses == [piece.pose]

  if are_alternatives([piece.pose], piece, pieces) and are_rests([], piece, pieces) {
    alternatives_are_unique(exact, [piece.pose], piece, pieces)
  } else {
    alternatives_are_unique(exact, [], piece, pieces)
  }

  prove every pose in exact { pose == piece.pose }
  prove exact.has(piece.pose) or rests_and_differs(trial, piece.pose)

  only_here_is_offered(poses, exact, trial)
}

proof fn alternatives_are_unique(poses: [Pose], more: [Pose], piece: Piece, pieces: [Piece]) {
  require are_alternatives(poses, piece, pieces) and are_alternatives(more, piece, pieces)
  claim every pose: Pose { poses.has(pose) == more.has(pose) }
}

pub proof fn alternatives_are_free(exact: [Pose], piece: Piece, pieces: [Piece], trial: Trial) {
  require are_alternatives(exact, piece, pieces) and lift(piece, pieces) == trial
  claim every pose in exact { is_free(trial.at(pose), trial.others) }

  prove every pose in exact { is_free(trial.at(pose), trial.others) } by {
    exact_position_is_free(trial, pose, find_repeat(trial.others))
    exact_position_is_free(trial, pose, find_repeat(pieces))
  }
}

pub proof fn firm_pieces_are_traced(firm: [Piece], ticks: [Tick]) {
  require stand_without_guesses(firm, ticks)
  claim firm.size <= 1 or every piece in firm { piece.shape.is_traced }
}
