import ./fragment { Fragment }
import ./sample
import ./swatches { measured }
import ./torn { random_study, with_random_ticks }

test "the sample starts with two firm joins and one guess" {
  survey = Survey(sample.study())
  joins = survey.joins().map(join => (Int(join.a.id), Int(join.b.id), join.is_firm))
  expect joins == [(1, 2, true), (2, 3, true), (1, 4, false)]
  expect survey.firm_pieces().map(piece => piece.id) == [1, 2, 3]
  expect survey.repeat?.period() == 32
}

test "the first offer for a fragment that was torn from a placed one is where it came from" {
  id = u32(each(4, 5, 6, 7, 9))
  survey = Survey(sample.study())
  expect survey.entry(id)?.offers.first()?.piece.pose == sample.true_pose(id)
}

test "the reference and the stray fragment are offered nowhere" {
  survey = Survey(sample.study())
  expect survey.entries.filter(entry => entry.offers.is_empty()).map(entry => entry.id) == [1, 10]
}

test "an offer can be taken, and one of several is never firm" (seed: u64) {
  study = random_study(seed, is_uneven: each(false, true))
  for entry in Survey(study).entries {
    for offer in entry.offers[..min(entry.offers.size, 3)] {
      var moved = copy study
      moved.place(entry.id, offer.piece.pose)
      after = Survey(moved)
      expect after.entry(entry.id)?.placed?.piece == offer.piece
      expect after.pieces.size == moved.placements.size and moved.fragments == study.fragments
      expect entry.offers.size == 1 or after.is_guess(entry.id)
    }
  }
}

test "the sample has no near position when it opens" {
  expect Survey(sample.study()).entries.all(entry => entry.offers.all(it => not it.is_near()))
}

// The same threads, cells and fray as `measured` gives, but with one corner a millimeter off
// square.
fn traced_square(fragment: Fragment) -> Fragment {
  var traced = measured(fragment)
  traced.tracing.outline[0].x -= 1
  traced
}

test "a measured rectangle is offered like a traced one, but fits nothing and is never firm" (
  seed: u64,
) {
  torn = random_study(seed)
  for fragment in torn.fragments {
    var study = copy torn
    study.record(measured(fragment))
    var twin = copy study
    twin.record(traced_square(fragment))
    (id, survey) = (fragment.id, Survey(study))
    expect places(survey) == places(Survey(twin))
    expect survey.entry(id)?.placed?.standing != :firm
    expect survey.joins().all(join => join.a.id != id and join.b.id != id)
    for entry in survey.entries {
      expect entry.offers.all(offer => {
        if entry.id == id { offer.close_fits.is_empty() } else { not offer.close_fits.has(id) }
      })
    }
  }
}

fn places(survey: Survey) -> List<List<(Int, Int, Bool)>> {
  survey.entries.map(entry => {
    entry.offers.map(it => (it.piece.left(), it.piece.top(), it.piece.pose.is_turned)).sorted()
  })
}

test "ticking moves no piece, changes no record, and adds or removes no position" (seed: u64) {
  plain = random_study(seed, is_uneven: each(false, true))
  ticked = with_random_ticks(plain, seed)
  expect Study { ..ticked, ticks: [] } == plain
  (before, after) = (Survey(plain), Survey(ticked))
  expect after.pieces == before.pieces
  expect after.entries.map(entry => entry.offers) == before.entries.map(entry => entry.offers)
}

test "ticking the joins whose edges fit changes no standing" (seed: u64) {
  var study = random_study(seed, is_uneven: each(false, true))
  before = Survey(study)
  for join in before.joins() { study.set_tick(join.a.id, join.b.id, true) }
  after = Survey(study)
  expect after.entries == before.entries
  expect after.joins() == before.joins().map(join => Join { ..join, is_by_eye: true })
}

test "a ticked rectangle has a join, but never a firm one" (seed: u64) {
  torn = random_study(seed)
  for fragment in torn.fragments {
    var study = copy torn
    study.record(measured(fragment))
    study = with_random_ticks(study, seed)
    joins = Survey(study).joins().filter(join => [join.a.id, join.b.id].has(fragment.id))
    expect joins.size == study.ticks.count(tick => tick.involves(fragment.id))
    expect joins.all(join => join.is_by_eye and not join.is_firm)
  }
}

test "a piece is firm by eye just if it needs the ticks, or its edge fits only guesses" (
  seed: u64,
) {
  plain = random_study(seed, is_uneven: each(false, true))
  (before, after) = (Survey(plain), Survey(with_random_ticks(plain, seed)))
  for entry in after.entries {
    placed = entry.placed else continue
    fits = entry.offers.any(offer => offer.close_fits.any(id => not after.is_guess(id)))
    expect placed.is_firm_by_tick
      == (placed.standing == :firm and (before.is_guess(entry.id) or not fits))
  }
}

test "the random ticks often make a guess firm" {
  gains = List.filled_by(200, seed => {
    study = random_study(u64(seed))
    Survey(with_random_ticks(study, u64(seed))).firm_pieces().size
      - Survey(study).firm_pieces().size
  })

  expect gains.count(gain => gain > 0) >= 10
}
