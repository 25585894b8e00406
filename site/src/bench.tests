// What happens when another tab changes the study while this one is partway through something.
import json
import test_tabs { BrowserTab }

import ./helpers { open_study }
import ./rules/shape { Edges }
import ./rules/stripes { Stripe }
import ./rules/tracing { Tracing, rectangle }

with test_tabs

const scrap = Fragment {
  id: 1,
  name: "Scrap",
  tracing: Tracing { outline: rectangle(20, 20) },
  stripes: [Stripe { dye: :red, width: 4 }],
}

const recolored = Fragment { ..scrap, stripes: [Stripe { dye: :purple, width: 4 }] }

fn study_of(fragment: Fragment) -> Study { Study { title: "Tomb 4", fragments: [fragment] } }

fn saved_fragments(tab: BrowserTab) -> List<Fragment> {
  from_json(tab.stored(:local, "study") else "")?.fragments else []
}

test "a correction doesn't overwrite one that another tab made while the record was open" {
  tab = open_study(study_of(scrap))
  tab.click("Edit")
  tab.click("Left selvedge")
  is_heard = each(true, false)
  tab.store(:local, "study", json.encode(study_of(recolored)), is_heard: is_heard)
  tab.type("Name", "Scrap b")
  if not is_heard { tab.click("Save fragment") }
  expect tab.is_visible(
    "Another tab has changed Scrap, so this will be saved as a separate fragment."
  )
  tab.click("Save fragment")
  ours = Fragment { ..scrap, id: 2, name: "Scrap b", edges: Edges { left: true } }
  expect saved_fragments(tab) == [recolored, ours]
}

type Job = correct | delete | close | rename | lay | undo

fn begin(tab: BrowserTab, job: Job) {
  match job {
    :correct => {
      tab.click("Edit")
      tab.type("Name", "Scrap b")
    }
    :delete => tab.click("Delete")
    :close => {
      tab.click("Study")
      tab.click("Start a new study")
    }
    :rename => tab.type("Name of the study", "Tomb 5")
    :lay => {}
    :undo => tab.click("Lay it down first")
  }
}

fn finish(tab: BrowserTab, job: Job) {
  match job {
    :correct => tab.click("Save fragment")
    :delete => tab.click("Delete it")
    :close => tab.click("Close it")
    :rename => tab.press("enter")
    :lay => tab.click("Lay it down first")
    :undo => tab.press("ctrl+z")
  }
}

// A tab that's frozen in the background doesn't hear what the others save.
test "no job destroys a record that another tab saved after it began" {
  set_time_limit(120s)
  job = Job.all[each(0..Job.all.size)]
  theirs = each(recolored, Fragment { ..scrap, name: "Fringe" }, Fragment { ..scrap, id: 2 })
  tab = open_study(study_of(scrap))
  begin(tab, job)
  tab.store(:local, "study", json.encode(study_of(theirs)), is_heard: each(true, false))
  finish(tab, job)
  expect saved_fragments(tab).has(theirs)
}

test "with no other tab, each job is done, even if an earlier change couldn't be saved" {
  set_time_limit(120s)
  job = Job.all[each(0..Job.all.size)]
  tab = open_study(study_of(scrap))
  tab.set_storage_full(each(false, true))
  tab.type("Name of the study", "Tomb 4b")
  tab.press("enter")
  tab.set_storage_full(false)
  begin(tab, job)
  finish(tab, job)

  var expected = Study { title: "Tomb 4b", fragments: [scrap] }
  match job {
    :correct => expected.fragments[0].name = "Scrap b"
    :delete => expected.fragments.clear()
    :close => expected = Study { title: "Untitled textile", fragments: [] }
    :rename => expected.title = "Tomb 5"
    :lay => expected.place(1, Pose {})
    :undo => {}
  }

  expect tab.stored(:local, "study") == json.encode(expected)
}
