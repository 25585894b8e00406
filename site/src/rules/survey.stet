// All that the page says about a study, worked out afresh from its records after each change.
import ./certainty {
  Standing, Verdict, are_alternatives, is_sure_of, judge, lift, stand_without_guesses, stay_put,
}
import ./extent { Extent, box_of, extent_of, holds_all, is_tight }
import ./layout { all_keep_the_rules, are_one_cloth, has_id, keep_the_rules, without }
import ./likeness { difference, differing_threads, pieces_unlike }
import ./match_rule { are_the_matches, matches_can_be_sorted }
import ./matching { matching_poses, stands_alone }
import ./offering { with_near_poses }
import ./piece { Cloth, Piece, Pose }
import ./seams { edges_fit, fit_closely, meet_untraced, seam_length }
import ./study { Study }
import ./weave { Repeat, find_repeat }

pub data Offer {
  piece: Piece,
  difference: Int,  // How many of its threads differ from a placed piece's.
  seam_length: Int,
  close_fits: List<u32>,  // The pieces whose torn edges it follows.
  meets_untraced: Bool,   // It might follow one, but one of the two edges wasn't traced.
  stands_alone: Bool,     // It shares no warp thread with a placed piece.
  cloth_size: Extent,     // The smallest cloth, if the fragment went here.
}

pub data Placed { piece: Piece, standing: Standing }

pub type Entry {
  pub readonly key id: u32,
  pub readonly name: Text,
  pub readonly cloth: Cloth,
  pub readonly placed: Placed?,
  pub readonly offers: List<Offer>,
}
  claim @cloth.id == @id
  claim every offer in @offers { offer.piece == @cloth.at(offer.piece.pose) }
  // A firm piece is offered just where it lies.
  claim if @placed is some(it) and it.standing == :firm { poses_of(@offers) == [it.piece.pose] }

pub type Survey {
  pub readonly entries: List<Entry>,
  pub readonly pieces: List<Piece>,
  pub readonly repeat: Repeat?,
}
  claim all_keep_the_rules(@pieces)
    and are_one_cloth(@pieces)
    and @pieces.all_distinct(piece => piece.id)
  claim every a in @entries {
    every b in @entries { a.id != b.id or a.placed?.standing == b.placed?.standing }
  }

spec fn poses_of(offers: [Offer]) -> [Pose] { offers.map(offer => offer.piece.pose) }

// It's offered all of its matching positions and no others, unless it's the reference.
spec fn is_true_to(entry: Entry, pieces: [Piece]) -> Bool {
  opaque

  match entry.placed {
    none => not has_id(pieces, entry.id)
      and are_the_matches(poses_of(entry.offers), entry.cloth, pieces, find_repeat(pieces))
    some(it) => pieces.has(it.piece)
      and it.piece == entry.cloth.at(it.piece.pose)
      and if it.standing == :reference {
        it.piece == pieces[0] and entry.offers.size == 0
      } else {
        are_alternatives(poses_of(entry.offers), it.piece, pieces)
      }
  }
}

spec fn offers_are_free(entry: Entry, pieces: [Piece]) -> Bool {
  opaque

  every offer in entry.offers {
    every other in pieces { other.id == entry.id or keep_the_rules(offer.piece, other) }
  }
}

pub fn Survey.new(study: Study) -> Survey {
  claim result.pieces == study.layout().pieces and result.repeat == find_repeat(result.pieces)
  claim every fragment in study.fragments {
    study.cloth(fragment.id) is none or any entry in result.entries { entry.id == fragment.id }
  }

  claim every entry in result.entries { study.cloth(entry.id) == entry.cloth }
  claim every entry in result.entries { is_true_to(entry, result.pieces) }
  claim every entry in result.entries { offers_are_free(entry, result.pieces) }
  claim if result.pieces.first() is some(first) {
    result.entry(first.id)?.placed?.standing == :reference
  }

  claim stand_without_guesses(result.firm_pieces())
  claim stay_put(result.firm_pieces(), result.repeat)

  pieces = study.layout().pieces
  verdicts = judge(pieces)
  repeat = find_repeat(pieces)

  var entries = List<Entry>()
  for done, fragment in study.fragments {
    invariant every earlier in study.fragments[..done] {
      study.cloth(earlier.id) is none or any entry in entries { entry.id == earlier.id }
    }

    invariant every entry in entries { study.cloth(entry.id) == entry.cloth }
    invariant every entry in entries {
      is_true_to(entry, pieces) and offers_are_free(entry, pieces)
    }

    invariant every entry in entries {
      every verdict in verdicts {
        if verdict.piece.id == entry.id { entry.placed?.standing == verdict.standing }
      }
    }

    invariant every entry in entries {
      entry.placed is none or any verdict in verdicts { verdict.piece.id == entry.id }
    }

    cloth = study.cloth(fragment.id) else continue
    entries.push(match verdicts.first_where(it => it.piece.id == cloth.id) {
      some(verdict) => entry_on_table(fragment.name, cloth, verdict, pieces)
      none => entry_in_tray(fragment.name, cloth, pieces, repeat)
    })
  }

  prove every piece in pieces {
    any entry in entries { entry.id == piece.id }
  }

  survey = Survey { entries, pieces, repeat }
  prove every i, piece in survey.pieces {
    survey.is_guess(piece.id) == (verdicts[i].standing is :guess(_))
  }

  proof filter_same(
    survey.pieces,
    piece => is_sure_of(verdicts, piece.id),
    piece => not survey.is_guess(piece.id),
  )
  prove identical(
    survey.firm_pieces(),
    survey.pieces.filter(piece => is_sure_of(verdicts, piece.id)),
  )
  survey
}

fn entry_in_tray(name: Str, cloth: Cloth, pieces: [Piece], repeat: Repeat?) -> Entry {
  proved require not has_id(pieces, cloth.id) and repeat == find_repeat(pieces)
  claim result.cloth == cloth and is_true_to(result, pieces) and offers_are_free(result, pieces)
  claim result.placed is none

  exact = matching_poses(cloth, pieces, repeat)
  offers = offers_of(cloth, with_near_poses(exact, cloth, none, pieces), pieces)
  Entry { id: cloth.id, name, cloth, placed: none, offers }
}

fn entry_on_table(name: Str, cloth: Cloth, verdict: Verdict, pieces: [Piece]) -> Entry {
  proved require pieces.has(verdict.piece)
    and are_alternatives(verdict.poses, verdict.piece, pieces)
  proved require cloth.lifts_unchanged() and verdict.piece == cloth.at(verdict.piece.pose)
  proved require if verdict.standing == :reference { verdict.piece == pieces[0] }
  proved require if verdict.standing == :firm { verdict.poses == [verdict.piece.pose] }
  claim result.cloth == cloth and is_true_to(result, pieces) and offers_are_free(result, pieces)
  claim result.placed?.standing == verdict.standing

  placed = Placed { piece: verdict.piece, standing: verdict.standing }
  if verdict.standing == :reference {
    return Entry { id: cloth.id, name, cloth, placed, offers: [] }
  }

  others = without(pieces, cloth.id)
  poses = with_near_poses(verdict.poses, cloth, verdict.piece.pose, others)
  offers = offers_of(cloth, poses, others)
  proof alternatives_can_be_offered(verdict, poses_of(offers), cloth, pieces)
  Entry { id: cloth.id, name, cloth, placed, offers }
}

proof fn alternatives_can_be_offered(
  verdict: Verdict,
  sorted: [Pose],
  cloth: Cloth,
  pieces: [Piece],
) {
  require are_alternatives(verdict.poses, verdict.piece, pieces)
    and is_permutation(sorted, verdict.poses)
  require cloth.lifts_unchanged() and verdict.piece == cloth.at(verdict.piece.pose)
  claim are_alternatives(sorted, verdict.piece, pieces)
  claim every pose in sorted {
    every other in pieces {
      other.id == cloth.id or keep_the_rules(cloth.at(pose), other)
    }
  }

  if lift(verdict.piece, pieces) is some(it) {
    prove every other in pieces { other.id == cloth.id or it.others.has(other) }
    matches_can_be_sorted(
      verdict.poses,
      sorted,
      it.cloth,
      it.others,
      find_repeat(it.others),
      find_repeat(pieces),
    )
  }
}

// Close fits come first. After that, exact goes before near, and then left to right.
pub fn offers_of(cloth: Cloth, poses: [Pose], others: [Piece]) -> List<Offer> {
  claim is_permutation(poses_of(result), poses)
  claim every offer in result {
    poses.has(offer.piece.pose) and offer.piece == cloth.at(offer.piece.pose)
  }

  offers = poses.map(pose => offer_of(cloth.at(pose), others))
  offers.sorted_by(
    offer => (-offer.close_length(), offer.is_near(), offer.piece.left(), offer.piece.top())
  )
}

fn offer_of(piece: Piece, others: [Piece]) -> Offer {
  Offer {
    piece,
    difference: difference(piece, others),
    seam_length: seam_length(piece, others),
    close_fits: others.filter(other => fit_closely(piece, other)).map(other => other.id),
    meets_untraced: others.any(other => meet_untraced(piece, other)),
    stands_alone: stands_alone(piece, others),
    cloth_size: extent_of(others)?.including(piece) else box_of(piece),
  }
}

pub fn Offer.is_near(self) -> Bool { @difference > 0 }

// The length of the seam, unless the edges only touch by chance.
pub fn Offer.close_length(self) -> Int {
  if @close_fits.is_empty() { 0 } else { @seam_length }
}

pub fn Entry.near_count(self) -> Int { @offers.count(offer => offer.is_near()) }

pub fn Survey.entry(self, id: u32) -> read Entry? { @entries.first_where(entry => entry.id == id) }

pub fn Survey.name_of(self, id: u32) -> Text { @entry(id)?.name else "" }

// The names of the placed pieces that differ from this one in some thread.
pub fn Survey.names_unlike(self, piece: Piece) -> List<Text> {
  pieces_unlike(piece, @pieces).map(other => @name_of(other.id)).sorted()
}

// The table's columns in which some pieces differ, from left to right.
pub fn Survey.differing_threads(self) -> List<Int> {
  Set.of(@pieces.flat_map(piece => differing_threads(piece, @pieces))).keys().sorted()
}

pub fn Survey.is_guess(self, id: u32) -> Bool {
  // So the mark on the table agrees with the label in the tray.
  claim every entry in @entries {
    if entry.id == id { result == (entry.placed?.standing is some(:guess(_))) }
  }

  @entry(id)?.placed?.standing is some(:guess(_))
}

// The reference, and the pieces that are firmly joined to it.
pub fn Survey.firm_pieces(self) -> List<Piece> { @pieces.filter(piece => not @is_guess(piece.id)) }

// The smallest cloth from firm joins alone.
pub fn Survey.firm_extent(self) -> Extent? {
  spec firm = @pieces.filter(piece => not @is_guess(piece.id))
  claim if result is some(extent) {
    holds_all(extent, firm) and is_tight(extent, firm)
  } else {
    firm.size == 0
  }

  extent_of(@firm_pieces())
}

pub data Join { a: Piece, b: Piece, is_firm: Bool }

pub fn Survey.joins(self) -> List<Join> {
  claim every join in result {
    join.is_firm == not (@is_guess(join.a.id) or @is_guess(join.b.id))
  }

  claim every join in result {
    @pieces.has(join.a) and @pieces.has(join.b) and edges_fit(join.a, join.b)
  }

  // Nobody is told to stitch along an edge that wasn't traced.
  claim every join in result { join.a.shape.is_traced and join.b.shape.is_traced }

  var joins = List<Join>()
  for i, b in @pieces {
    for a in @pieces[..i] {
      if not fit_closely(a, b) { continue }
      joins.push(Join { a, b, is_firm: not @is_guess(a.id) and not @is_guess(b.id) })
    }
  }

  joins
}
