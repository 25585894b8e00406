// The study that's open.
import storage
import ./rules/sample
import ./rules/study { from_json }
import ./rules/survey { Entry, Survey }

live saved = storage.slot("study", sample.study(), from_text: from_json)

pub live current = @saved.value
pub live findings = Survey(@current)

var chosen_id: u32? = none

// Until someone chooses, this is the first fragment that's waiting to be placed.
pub live selected: Entry? = match @chosen_id {
  some(id) if @findings.entry(id) is some(entry) => entry
  else =>
    @findings.entries.first_where(entry => entry.placed is none) else @findings.entries.first()
}

pub fn select(id: u32) { @chosen_id = id }
