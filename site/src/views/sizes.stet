// The size of the smallest cloth, with the guesses and without them.
import icons { Icon }

import ../arranging
import ../bench
import ../rules/extent { extent_of, finished_sides }
import ../words

pub view Sizes() {
  live placed = bench.findings.pieces
  live firm = bench.findings.firm_pieces()
  live guesses = @placed.size - @firm.size

  <section class="sizes" aria-label="Smallest cloth">
    <h2 class="eyebrow">"Smallest cloth, width × length"</h2>
    if extent_of(@placed) is some(whole) and bench.findings.firm_extent() is some(core) {
      <dl>
        <div><dt>"From firm joins alone"</dt><dd>{words.size(core)}</dd></div>
        if @guesses > 0 {
          <div class="guessed">
            <dt>"With {@guesses.with_noun("guess", "guesses")}"</dt><dd>{words.size(whole)}</dd>
          </div>
        }
      </dl>
      <p>
        "{words.limits(finished_sides(@firm))} "
        "Placed so far: {@placed.size} of {bench.findings.entries.size}."
      </p>
    } else {
      <p>"Nothing is on the table yet."</p>
    }
    <SearchButton/>
  </section>
}

// With dozens of fragments a search can take a minute, so the same button stops it.
view SearchButton() {
  live is_searching = arranging.find_smallest_cloth.running

  <button
    class="small"
    disabled={bench.findings.entries.is_empty()}
    on.click={arranging.start_or_stop()}
  >
    if @is_searching {
      <span class="spinner"></span>
      "Stop searching"
    } else {
      <Icon name={icons.shrink}/>
      "Search for the smallest cloth"
    }
  </button>
}
