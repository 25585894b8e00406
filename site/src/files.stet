// Starting, opening and saving whole studies.
import browser
import json
import widgets/dialog
import widgets/toasts

import ./bench
import ./rules/sample
import ./rules/study { Study, from_json }
import ./words

pub fn download_study() {
  Files.download(File([json.encode(bench.current)], "{bench.current.title}.json"))
}

pub fn download_unreadable_study() {
  text = bench.unreadable_text() else return
  Files.download(File([text], "Unreadable study.json"))
}

pub action open_file(file: File) {
  queue if running

  text = await Files.read_text(file)
  if text is some(contents) and from_json(contents) is some(opened) {
    switch_to(opened)
  } else {
    toasts.show("That file isn’t a study from this page, or it’s damaged.", kind: :error)
  }
}

pub action switch_to(other: Study) {
  skip if running

  seen = copy bench.current
  has_own_work = not seen.fragments.is_empty() and seen.fragments != sample.study().fragments
  if has_own_work and not await agrees_to_close() { return }
  if not bench.is_unchanged_since(seen) { return }
  bench.open(other.mended())
  lifted = other.misplaced_count()
  if lifted > 0 { toasts.show(words.misplaced(lifted), kind: :warning) }
}

fn agrees_to_close() -> Bool {
  await dialog.confirm(
    "Close “{bench.current.title}”?",
    detail: "This browser keeps one study at a time. To come back to this one, save it to a file first.",
    accept: "Close it",
    is_destructive: true,
  )
}
