// The positions that a fragment is offered: all of its exact ones, and a near one for each other
// place where its stripes are within 5 mm.
import ./extent { extent_of }
import ./likeness { agrees_with_all, difference }
import ./matching { can_rest }
import ./near_matching { near_poses }
import ./offer_rule { are_the_offers, rests_and_differs }
import ./piece { Cloth, Piece, Pose }

// `here` is where the fragment lies, if it's placed.
pub fn with_near_poses(exact: [Pose], cloth: Cloth, here: Pose?, others: [Piece]) -> List<Pose> {
  claim are_the_offers(result, exact, cloth, here, others)

  var always: List<Pose> = exact
  if here is some(pose) and lies_near(cloth.at(pose), others) { always.push(pose) }
  near = near_poses(cloth, others)
  best = near.filter(pose => {
    not always.any(rival => are_side_by_side(pose, rival))
      and not near.any(rival => outdoes(cloth.at(rival), cloth.at(pose), others))
  })

  Set.of(always + best).keys()
}

fn lies_near(piece: Piece, others: [Piece]) -> Bool {
  claim result == rests_and_differs(piece, others)

  extent = extent_of(others) else return false
  not agrees_with_all(piece, others) and can_rest(piece, others, extent)
}

fn are_side_by_side(a: Pose, b: Pose) -> Bool {
  a.is_turned == b.is_turned and (a.x - b.x).abs() == 1
}

fn outdoes(rival: Piece, piece: Piece, others: [Piece]) -> Bool {
  are_side_by_side(rival.pose, piece.pose)
    and (difference(rival, others), rival.left()) < (difference(piece, others), piece.left())
}
