// Runs the search for the smallest cloth without freezing the page.
import widgets/toasts

import ./bench
import ./rules/extent { extent_of }
import ./rules/search { Search }
import ./words

pub fn start_or_stop() {
  if find_smallest_cloth.running { find_smallest_cloth.stop() } else { find_smallest_cloth() }
}

pub action find_smallest_cloth() {
  skip if running

  before = copy bench.current
  var search = Search(bench.findings)
  while search.step() {
    await sleep(1ms)
    if bench.current != before {
      return toasts.show("The study changed, so the search stopped.")
    }
  }

  if search.best == bench.findings.pieces { return toasts.show("The search found nothing better.") }
  bench.rearrange(search.best)
  if bench.findings.pieces != search.best { return }  // The bench has said why it refused.
  cloth = extent_of(search.best) else return
  share = "{search.best.size} of {before.fragments.size.with_noun("fragment", "fragments")}"
  toasts.show("The smallest cloth found is {words.size(cloth)}, and holds {share}.")
}
