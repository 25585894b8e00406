// The study that's open.
import storage
import ./rules/sample
import ./rules/study { from_json }
import ./rules/survey { Survey }

live saved = storage.slot("study", sample.study(), from_text: from_json)

pub live current = @saved.value
pub live findings = Survey(@current)
