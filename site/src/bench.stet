// The study that's open, and the fragment that's being worked on.
import storage
import ./rules/piece { Piece, Pose }
import ./rules/sample
import ./rules/study { Study, from_json }
import ./rules/survey { Entry, Survey }

live saved = storage.slot("study", sample.study(), from_text: from_json)

pub live current = @saved.value
pub live findings = Survey(@current)

var chosen_id: u32? = none

// Until someone chooses, this is the first fragment that's waiting to be placed.
pub live selected: Entry? = match @chosen_id {
  some(id) if @findings.entry(id) is some(entry) => entry
  else =>
    @findings.entries.first_where(entry => entry.placed is none) else @findings.entries.first()
}

var previewed_pose: Pose? = none

// The selected fragment, at the offer that's being pointed at.
pub live previewed: Piece? =
  @selected?.offers.first_where(offer => offer.piece.pose == @previewed_pose)?.piece

pub fn select(id: u32) {
  @chosen_id = id
  @previewed_pose = none
}

pub fn preview(pose: Pose?) { @previewed_pose = pose }

// Every change to the study goes through here.
fn change(make_change: fn(edit Study)) {
  var next = copy @current
  make_change(edit next)
  @previewed_pose = none
  if next != @current { @saved.set(next) }
}

pub fn place(id: u32, pose: Pose) {
  select(id)
  change(it => it.place(id, pose))
}

pub fn lift(id: u32) {
  select(id)
  change(it => it.lift(id))
}
