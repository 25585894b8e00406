// The dialog in which a fragment is recorded or corrected.
import router
import widgets/dialog
import widgets/toasts

import ../bench
import ../draft { Draft }
import ../rules/fragment { Fragment }
import ../rules/shape { Edges }
import ./sheet { Sheet }
import ./stripe_list { StripeList }

// The record as it was when the dialog opened.
var opened: Fragment? = none

pub fn begin(id: u32) { @opened = bench.current.fragment(id) }

pub fn begin_new() {
  id = bench.current.unused_id()
  @opened = Fragment { id, name: "T-{id.zero_pad(2)}" }
}

pub view Editor() {
  if @opened is some(fragment) { <Form key={fragment.id} original={fragment}/> }
}

fn is_placed(id: u32) -> Bool {
  bench.current.placements.any(placement => placement.id == id)
}

fn save(fragment: Fragment) {
  if not bench.is_unchanged_since(bench.current) { return }
  was_placed = is_placed(fragment.id)
  bench.record(fragment)
  @opened = none
  Window.scroll_into_view("fragment-{fragment.id}")
  if was_placed and not is_placed(fragment.id) {
    toasts.show(
      "{fragment.name} no longer fits where it lay, so it’s back in the tray.",
      kind: :warning,
    )
  }
}

view Form(original: Fragment) {
  var draft = Draft(original)
  live is_new = original.stripes.is_empty()

  // While the dialog is open, another tab may correct this record, or give its id to a new one.
  live is_still_ours = bench.current.fragment(original.id) == original
  live record = Draft {
    ..@draft,
    id: if @is_still_ours { original.id } else { bench.current.unused_id() },
  }

  live problem = @record.problem(bench.current.fragments)

  live is_changed = @draft != Draft(original)

  task guard_the_draft {
    run while @is_changed

    await router.ask_before_leaving("Leave without saving this fragment?")
  }

  action close() {
    skip if running

    if @is_changed
        and not await dialog.confirm(
          "Discard these changes?",
          accept: "Discard",
          decline: "Keep working",
          is_destructive: true,
        ) {
      return
    }

    @opened = none
  }

  <dialog.AlertDialog class="editor" aria-label="Fragment record" on.close={close()}>
    <header>
      <h2>
        if @is_new { "Trace a fragment" } else { "Edit {original.name}" }
      </h2>
      <label class="name">"Name" <input maxlength="24" value={edit @draft.name}/></label>
    </header>
    if not (@is_new or @is_still_ours) {
      <p class="alert warning" role="alert">
        "Another tab has changed {original.name}, so this will be saved as a separate fragment."
      </p>
    }
    <div class="body">
      <Sheet draft={edit @draft}/>
      <div class="details">
        <StripeList draft={edit @draft}/>
        <EdgeChoices edges={edit @draft.edges}/>
      </div>
    </div>
    <footer>
      <p class="problem" role="status">{@problem else "The record is complete."}</p>
      <button type="button" on.click={close()}>"Cancel"</button>
      <button
        type="button"
        class="primary"
        disabled={@problem is not none}
        on.click={save(@record.fragment())}
      >
        "Save fragment"
      </button>
    </footer>
  </dialog.AlertDialog>
}

view EdgeChoices(edit edges: Edges) {
  <fieldset>
    <legend class="eyebrow">"4 · Finished edges"</legend>
    <label><input type="checkbox" checked={edit @edges.left}/>"Left selvedge"</label>
    <label><input type="checkbox" checked={edit @edges.right}/>"Right selvedge"</label>
    <label><input type="checkbox" checked={edit @edges.top}/>"Top loom end"</label>
    <label><input type="checkbox" checked={edit @edges.bottom}/>"Bottom loom end"</label>
  </fieldset>
}
