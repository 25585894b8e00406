// The study that's open, and the fragment that's being worked on.
import storage
import extra/undo
import widgets/toasts
import ./drawing/frame { Frame }
import ./rules/fragment { Fragment }
import ./rules/piece { Piece, Pose }
import ./rules/sample
import ./rules/study { Study, from_json }
import ./rules/survey { Entry, Survey }

var history = undo.History<Study>.new(max_steps: 200)

// Undo would erase what another tab has saved, so a change from there ends the history.
live saved =
  storage.slot("study", sample.study(), from_text: from_json, on.outside_change: @history.clear())

pub live current = @saved.value.mended()
pub live misplaced_count = @saved.value.misplaced_count()
pub live findings = Survey(@current)
pub live is_unreadable = @saved.is_unreadable
pub live can_undo = @history.can_undo()
pub live can_redo = @history.can_redo()

// Text that can't be read is moved to another key when the next study is saved.
pub fn unreadable_text() -> Text? {
  Storage.get(:local, if @is_unreadable { "study" } else { "study.unread" })
}

const phone_screen = "(width < 36rem)"
var is_on_phone = Window.matches_media(phone_screen)

task follow_window_size {
  loop {
    await Window.wait_for(["resize"])
    @is_on_phone = Window.matches_media(phone_screen)
  }
}

// The mat has room for every fragment's offers, so it holds still as the selection changes.
pub live framing = Frame(
  @findings.pieces,
  @findings.entries.flat_map(entry => entry.offers.map(offer => offer.piece)),
  lettering: if @is_on_phone { 1.9 } else { 1.0 },
)

var chosen_id: u32? = none

// Until someone chooses, this is the first fragment that's waiting to be placed.
pub live selected: Entry? = match @chosen_id {
  some(id) if @findings.entry(id) is some(entry) => entry
  else =>
    @findings.entries.first_where(entry => entry.placed is none) else @findings.entries.first()
}

var previewed_pose: Pose? = none

// The selected fragment, at the offer that's being pointed at.
pub live previewed: Piece? =
  @selected?.offers.first_where(offer => offer.piece.pose == @previewed_pose)?.piece

pub fn select(id: u32) {
  @chosen_id = id
  @previewed_pose = none
}

pub fn preview(pose: Pose?) { @previewed_pose = pose }

// Whether the saved study is still the one that someone was looking at. If it isn't, they're told.
pub fn is_unchanged_since(take seen: Study) -> Bool {
  // A tab that was frozen has missed what the others saved.
  @saved.read_again()
  if @current != seen {
    toasts.show("The study has just changed, perhaps in another tab. Look, and try again.")
  }

  @current == seen
}

// Every change to the study goes through here, and is one step for Undo.
fn change(make_change: fn(edit Study)) {
  if not is_unchanged_since(@current) { return }
  var next = copy @current
  make_change(edit next)
  if next == @current { return }

  // The piece would be saved, and then lifted without a reason.
  if not next.is_within_reach() {
    return toasts.show("That’s more than 25 m from where the layout began, so nothing has moved.")
  }

  @history.record(@current)
  save(next)
}

fn save(next: Study) {
  @previewed_pose = none
  @saved.set(next)
}

pub fn step_back() {
  if not is_unchanged_since(@current) { return }
  var earlier = copy @current
  if @history.undo(edit earlier) { save(earlier) }
}

pub fn step_forward() {
  if not is_unchanged_since(@current) { return }
  var later = copy @current
  if @history.redo(edit later) { save(later) }
}

pub fn open(other: Study) {
  @chosen_id = none
  change(it => it = copy other)
}

pub fn rename(title: Str) {
  if not title.is_blank() { change(it => it.title = title.trim()) }
}

pub fn place(id: u32, pose: Pose) {
  select(id)
  change(it => it.place(id, pose))
}

pub fn lift(id: u32) {
  select(id)
  change(it => it.lift(id))
}

pub fn set_tick(id: u32, other_id: u32, is_checked: Bool) {
  change(it => it.set_tick(id, other_id, is_checked))
}

pub fn record(fragment: Fragment) {
  select(fragment.id)
  change(it => it.record(fragment))
}

pub fn delete(id: u32) { change(it => it.delete(id)) }

pub fn rearrange(pieces: [Piece]) { change(it => it.rearrange(pieces)) }
