// All that the page says about a study, worked out afresh from its records after each change.
import ./certainty { Placed, is_sure_of, judge }
import ./extent { Extent, box_of, extent_of, holds_all, is_tight }
import ./firm_rule {
  are_alternatives, has_one_exact_or_near_position, stand_without_guesses, stay_put,
}
import ./layout { all_keep_the_rules, are_one_cloth, has_id, keep_the_rules }
import ./likeness { difference, differing_threads, pieces_unlike }
import ./match_rule { are_the_matches, is_free }
import ./matching { matching_poses, stands_alone }
import ./offer_rule { are_the_offers, is_unlike_at, unlike_threads }
import ./offering { with_near_poses }
import ./piece { Cutout, Piece, Pose, have_same_colors }
import ./proofs/firmness {
  alternatives_are_free, firm_pieces_are_traced, one_position_is_one_offer,
}
import ./proofs/offers { offers_can_be_sorted, placed_piece_is_free }
import ./seams { edges_fit, fit_closely, meet_untraced, seam_length }
import ./study { Study }
import ./ticks { Tick, can_be_ticked, have_a_box, is_ticked }
import ./trial { Trial, lift }
import ./weave { Repeat, find_repeat }

pub data Offer {
  piece: Piece,
  difference: Int,  // How many of its threads differ from a placed piece's.
  seam_length: Int,
  close_fits: List<u32>,  // The pieces whose torn edges it follows.
  meets_untraced: Bool,   // It might follow one, but one of the two edges wasn't traced.
  stands_alone: Bool,     // It shares no warp thread with a placed piece.
  cloth_size: Extent,     // The smallest cloth, if the fragment went here.
}

pub type Entry {
  pub readonly key id: u32,
  pub readonly name: Text,
  pub readonly cutout: Cutout,
  pub readonly placed: Placed?,
  pub readonly offers: List<Offer>,
}
  claim @cutout.id == @id
  claim every offer in @offers { offer.piece == @cutout.at(offer.piece.pose) }
  // A firm piece is offered just where it lies.
  claim if @placed is some(it) and it.standing == :firm { poses_of(@offers) == [it.piece.pose] }

pub type Survey {
  pub readonly entries: List<Entry>,
  pub readonly pieces: List<Piece>,
  pub readonly repeat: Repeat?,
  pub readonly ticks: List<Tick>,
}
  claim all_keep_the_rules(@pieces)
    and are_one_cloth(@pieces)
    and @pieces.all_distinct(piece => piece.id)
  claim every a in @entries {
    every b in @entries { a.id != b.id or a.placed?.standing == b.placed?.standing }
  }
  // Wherever two pieces differ, one of them is a guess.
  claim every a in @pieces {
    every b in @pieces {
      have_same_colors(a, b) or is_guess_among(@entries, a.id) or is_guess_among(@entries, b.id)
    }
  }
  // No tick makes a join firm if one of its edges wasn't traced.
  claim every a in @pieces {
    every b in @pieces {
      a.id == b.id
        or a.shape.is_traced
        or is_guess_among(@entries, a.id)
        or is_guess_among(@entries, b.id)
    }
  }

spec fn is_guess_among(entries: [Entry], id: u32) -> Bool {
  any entry in entries { entry.id == id and entry.placed?.standing is some(:guess(_)) }
}

spec fn poses_of(offers: [Offer]) -> [Pose] { offers.map(offer => offer.piece.pose) }

// It's offered all of its exact positions, a near one for each other place, and nothing else,
// unless it's the reference.
spec fn is_true_to(entry: Entry, pieces: [Piece]) -> Bool {
  opaque

  match entry.placed {
    none => not has_id(pieces, entry.id) and any exact: List<Pose> {
      trial = Trial { cutout: entry.cutout, others: pieces }
      are_the_matches(exact, trial, find_repeat(pieces))
        and are_the_offers(poses_of(entry.offers), exact, trial)
    }
    some(it) => pieces.has(it.piece)
      and it.piece == entry.cutout.at(it.piece.pose)
      and if it.standing == :reference {
        it.piece == pieces[0] and entry.offers.size == 0
      } else {
        lift(it.piece, pieces) is some(trial) and any exact: List<Pose> {
          are_alternatives(exact, it.piece, pieces)
            and are_the_offers(poses_of(entry.offers), exact, trial)
        }
      }
  }
}

spec fn offers_are_free(entry: Entry, pieces: [Piece]) -> Bool {
  opaque

  every offer in entry.offers {
    every other in pieces { other.id == entry.id or keep_the_rules(offer.piece, other) }
  }
}

pub fn Survey.new(study: Study) -> Survey {
  claim result.pieces == study.layout().pieces and result.repeat == find_repeat(result.pieces)
  claim result.ticks == study.ticks
  claim every fragment in study.fragments {
    study.cutout(fragment.id) is none or any entry in result.entries { entry.id == fragment.id }
  }

  claim every entry in result.entries { study.cutout(entry.id) == entry.cutout }
  claim every entry in result.entries { is_true_to(entry, result.pieces) }
  claim every entry in result.entries { offers_are_free(entry, result.pieces) }
  claim if result.pieces.first() is some(first) {
    result.entry(first.id)?.placed?.standing == :reference
  }

  claim stand_without_guesses(result.firm_pieces(), study.ticks)
  claim stay_put(result.firm_pieces(), result.repeat)

  pieces = study.layout().pieces
  judged = judge(pieces, study.ticks)
  repeat = find_repeat(pieces)

  var entries = List<Entry>()
  for done, fragment in study.fragments {
    invariant every earlier in study.fragments[..done] {
      study.cutout(earlier.id) is none or any entry in entries { entry.id == earlier.id }
    }

    invariant every entry in entries { study.cutout(entry.id) == entry.cutout }
    invariant every entry in entries {
      is_true_to(entry, pieces) and offers_are_free(entry, pieces)
    }

    invariant every entry in entries {
      every placed in judged {
        if placed.piece.id == entry.id { entry.placed?.standing == placed.standing }
      }
    }

    invariant every entry in entries {
      entry.placed is none or any placed in judged { placed.piece.id == entry.id }
    }

    cutout = study.cutout(fragment.id) else continue
    entries.push(match judged.first_where(it => it.piece.id == cutout.id) {
      some(placed) => entry_on_table(fragment.name, cutout, placed, pieces)
      none => entry_in_tray(fragment.name, cutout, pieces, repeat)
    })
  }

  prove every piece in pieces {
    any entry in entries { entry.id == piece.id }
  }

  spec sure = pieces.filter(piece => is_sure_of(judged, piece.id))
  proof firm_pieces_are_traced(sure, study.ticks)
  prove every piece in pieces { sure.has(piece) or is_guess_among(entries, piece.id) }

  survey = Survey { entries, pieces, repeat, ticks: study.ticks }
  prove every i, piece in survey.pieces {
    survey.is_guess(piece.id) == (judged[i].standing is :guess(_))
  }

  proof filter_same(
    survey.pieces,
    piece => is_sure_of(judged, piece.id),
    piece => not survey.is_guess(piece.id),
  )
  prove identical(survey.firm_pieces(), survey.pieces.filter(piece => is_sure_of(judged, piece.id)))
  survey
}

fn entry_in_tray(name: Str, cutout: Cutout, pieces: [Piece], repeat: Repeat?) -> Entry {
  proved require not has_id(pieces, cutout.id) and repeat == find_repeat(pieces)
  claim result.cutout == cutout and is_true_to(result, pieces) and offers_are_free(result, pieces)
  claim result.placed is none

  trial = Trial { cutout, others: pieces }
  exact = matching_poses(trial, repeat)
  poses = with_near_poses(exact, trial)
  offers = offers_of(cutout, poses, pieces)
  proof offers_can_be_sorted(poses, poses_of(offers), exact, trial)
  Entry { id: cutout.id, name, cutout, placed: none, offers }
}

fn entry_on_table(name: Str, cutout: Cutout, placed: Placed, pieces: [Piece]) -> Entry {
  proved require all_keep_the_rules(pieces)
    and pieces.has(placed.piece)
    and are_alternatives(placed.exact, placed.piece, pieces)
  proved require cutout.lifts_unchanged() and placed.piece == cutout.at(placed.piece.pose)
  proved require if placed.standing == :reference { placed.piece == pieces[0] }
  proved require if placed.standing == :firm {
    has_one_exact_or_near_position(placed.piece, pieces)
  }

  claim result.cutout == cutout and is_true_to(result, pieces) and offers_are_free(result, pieces)
  claim result.placed?.standing == placed.standing

  if placed.standing == :reference {
    return Entry { id: cutout.id, name, cutout, placed, offers: [] }
  }

  Placed { piece, standing, exact, .. } = placed
  trial = lift(piece, pieces) else panic("any piece can be lifted")
  poses = with_near_poses(exact, trial)
  offers = offers_of(cutout, poses, trial.others)
  proof offers_can_be_sorted(poses, poses_of(offers), exact, trial)
  proof placed_piece_is_free(piece, pieces)
  proof alternatives_are_free(exact, piece, pieces, trial)
  prove is_free(piece, trial.others)
  prove every pose in poses { is_free(cutout.at(pose), trial.others) }
  prove every offer in offers { is_free(offer.piece, trial.others) }
  prove every other in pieces { other.id == cutout.id or trial.others.has(other) }
  prove if standing == :firm { poses_of(offers) == [piece.pose] } by {
    one_position_is_one_offer(piece, pieces, trial, exact, poses_of(offers))
  }

  Entry { id: cutout.id, name, cutout, placed, offers }
}

// Close fits come first. After that, exact goes before near, and then left to right.
pub fn offers_of(cutout: Cutout, poses: [Pose], others: [Piece]) -> List<Offer> {
  claim is_permutation(poses_of(result), poses)
  claim every offer in result {
    poses.has(offer.piece.pose) and offer.piece == cutout.at(offer.piece.pose)
  }

  claim every offer in result { offer.difference == unlike_threads(offer.piece, others).size }

  offers = poses.map(pose => offer_of(cutout.at(pose), others))
  offers.sorted_by(
    offer => (-offer.close_length(), offer.is_near(), offer.piece.left(), offer.piece.top())
  )
}

fn offer_of(piece: Piece, others: [Piece]) -> Offer {
  Offer {
    piece,
    difference: difference(piece, others),
    seam_length: seam_length(piece, others),
    close_fits: others.filter(other => fit_closely(piece, other)).map(other => other.id),
    meets_untraced: others.any(other => meet_untraced(piece, other)),
    stands_alone: stands_alone(piece, others),
    cloth_size: extent_of(others)?.including(piece) else box_of(piece),
  }
}

pub fn Offer.is_near(self) -> Bool { @difference > 0 }

// The length of the seam, unless the edges only touch by chance.
pub fn Offer.close_length(self) -> Int {
  if @close_fits.is_empty() { 0 } else { @seam_length }
}

pub fn Entry.near_count(self) -> Int { @offers.count(offer => offer.is_near()) }

pub fn Survey.entry(self, id: u32) -> read Entry? { @entries.first_where(entry => entry.id == id) }

pub fn Survey.name_of(self, id: u32) -> Text { @entry(id)?.name else "" }

// The names of the placed pieces that differ from this one in some thread.
pub fn Survey.names_unlike(self, piece: Piece) -> List<Text> {
  pieces_unlike(piece, @pieces).map(other => @name_of(other.id)).sorted()
}

pub data TickBox { key id: u32, name: Text, is_checked: Bool }

// A box for each placed piece that this one could be checked against, in order of their names.
pub fn Survey.tick_boxes(self, piece: Piece) -> List<TickBox> {
  claim every other in @pieces {
    result.any(box => box.id == other.id) == have_a_box(piece, other)
  }

  claim every box in result {
    any other in @pieces {
      other.id == box.id and box.is_checked == is_ticked(piece, other, @ticks)
    }
  }

  boxes = @pieces.filter(other => can_be_ticked(piece, other)).map(other => {
    TickBox { id: other.id, name: @name_of(other.id), is_checked: is_ticked(piece, other, @ticks) }
  })

  boxes.sorted_by(box => box.name[..])
}

// The table's columns in which some pieces differ, from left to right.
pub fn Survey.differing_threads(self) -> List<Int> {
  claim every x: Int {
    result.has(x) == any piece in @pieces { is_unlike_at(piece, @pieces, x) }
  }

  Set.of(@pieces.flat_map(piece => differing_threads(piece, @pieces))).keys().sorted()
}

pub fn Survey.is_guess(self, id: u32) -> Bool {
  // So the mark on the table agrees with the label in the tray.
  claim every entry in @entries {
    if entry.id == id { result == (entry.placed?.standing is some(:guess(_))) }
  }

  @entry(id)?.placed?.standing is some(:guess(_))
}

// The reference, and the pieces that are firmly joined to it.
pub fn Survey.firm_pieces(self) -> List<Piece> { @pieces.filter(piece => not @is_guess(piece.id)) }

// The smallest cloth from firm joins alone.
pub fn Survey.firm_extent(self) -> Extent? {
  spec firm = @pieces.filter(piece => not @is_guess(piece.id))
  claim if result is some(extent) {
    holds_all(extent, firm) and is_tight(extent, firm)
  } else {
    firm.size == 0
  }

  extent_of(@firm_pieces())
}

pub data Join { a: Piece, b: Piece, is_firm: Bool, is_by_eye: Bool }

pub fn Survey.joins(self) -> List<Join> {
  claim every join in result {
    join.is_firm == not (@is_guess(join.a.id) or @is_guess(join.b.id))
  }

  claim every join in result {
    @pieces.has(join.a) and @pieces.has(join.b) and (edges_fit(join.a, join.b) or join.is_by_eye)
  }

  claim every join in result { join.is_by_eye == is_ticked(join.a, join.b, @ticks) }

  claim every join in result { not join.is_firm or have_same_colors(join.a, join.b) }

  // Nobody is told to stitch along an edge that wasn't traced.
  claim every join in result {
    (join.a.shape.is_traced and join.b.shape.is_traced) or (join.is_by_eye and not join.is_firm)
  }

  var joins = List<Join>()
  for i, b in @pieces {
    for a in @pieces[..i] {
      is_by_eye = is_ticked(a, b, @ticks)
      if not is_by_eye and not fit_closely(a, b) { continue }
      joins.push(Join { a, b, is_firm: not @is_guess(a.id) and not @is_guess(b.id), is_by_eye })
    }
  }

  joins
}
