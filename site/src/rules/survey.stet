// All that the page says about a study, worked out afresh from its records after each change.
import ./certainty { Standing, Verdict, judge }
import ./extent { Extent, box_of, extent_of }
import ./layout { without }
import ./matching { matching_poses, stands_alone }
import ./piece { Cloth, Piece, Pose }
import ./seams { fit_closely, seam_length }
import ./study { Study }
import ./weave { Repeat, find_repeat }

pub data Offer {
  piece: Piece,
  seam_length: Int,
  close_fits: List<u32>,  // The pieces whose torn edges it follows.
  stands_alone: Bool,     // It shares no warp thread with a placed piece.
  cloth_size: Extent,     // The smallest cloth, if the fragment went here.
}

pub data Placed { piece: Piece, standing: Standing }

pub data Entry { key id: u32, name: Text, cloth: Cloth, placed: Placed?, offers: List<Offer> }

pub data Survey { entries: List<Entry>, pieces: List<Piece>, repeat: Repeat? }

pub fn Survey.new(study: Study) -> Survey {
  pieces = study.layout().pieces
  verdicts = judge(pieces)
  repeat = find_repeat(pieces)

  var entries = List<Entry>()
  for fragment in study.fragments {
    id = fragment.id
    cloth = study.cloth(id) else continue
    verdict: read Verdict? = verdicts.first_where(it => it.piece.id == id)
    poses: List<Pose> = match verdict {
      some(it) if it.standing == :reference => []
      some(it) => it.poses
      none => matching_poses(cloth, pieces, repeat)
    }

    placed = verdict.map(it => Placed { piece: it.piece, standing: it.standing })
    offers = offers_of(cloth, poses, without(pieces, id))
    entries.push(Entry { id, name: fragment.name, cloth, placed, offers })
  }

  Survey { entries, pieces, repeat }
}

// Close fits come first, and the rest are in order from left to right.
pub fn offers_of(cloth: Cloth, poses: [Pose], others: [Piece]) -> List<Offer> {
  claim result.size == poses.size
  claim every offer in result {
    any pose in poses { offer.piece == cloth.at(pose) }
  }

  offers = poses.map(pose => offer_of(cloth.at(pose), others))
  offers.sorted_by(offer => (-offer.close_length(), offer.piece.left(), offer.piece.top()))
}

fn offer_of(piece: Piece, others: [Piece]) -> Offer {
  Offer {
    piece,
    seam_length: seam_length(piece, others),
    close_fits: others.filter(other => fit_closely(piece, other)).map(other => other.id),
    stands_alone: stands_alone(piece, others),
    cloth_size: extent_of(others)?.including(piece) else box_of(piece),
  }
}

// The length of the seam, unless the edges only touch by chance.
pub fn Offer.close_length(self) -> Int {
  if @close_fits.is_empty() { 0 } else { @seam_length }
}

pub fn Survey.entry(self, id: u32) -> read Entry? { @entries.first_where(entry => entry.id == id) }

pub fn Survey.name_of(self, id: u32) -> Text { @entry(id)?.name else "" }

pub fn Survey.is_guess(self, id: u32) -> Bool { @entry(id)?.placed?.standing is some(:guess(_)) }

// The reference, and the pieces that are firmly joined to it.
pub fn Survey.firm_pieces(self) -> List<Piece> { @pieces.filter(piece => not @is_guess(piece.id)) }

pub data Join { a: Piece, b: Piece, is_firm: Bool }

pub fn Survey.joins(self) -> List<Join> {
  claim every join in result {
    join.is_firm == not (@is_guess(join.a.id) or @is_guess(join.b.id))
  }

  var joins = List<Join>()
  for i, b in @pieces {
    for a in @pieces[..i] {
      if not fit_closely(a, b) { continue }
      joins.push(Join { a, b, is_firm: not @is_guess(a.id) and not @is_guess(b.id) })
    }
  }

  joins
}
