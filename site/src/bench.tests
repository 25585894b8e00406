// What happens when another tab changes the study while this one is partway through something.
import json
import test_tabs { BrowserTab, css, open_blank_tab }

import ./rules/shape { Edges }
import ./rules/stripes { Stripe }
import ./rules/tracing { Tracing, rectangle }

with test_tabs

const scrap = Fragment {
  id: 1,
  name: "Scrap",
  tracing: Tracing { outline: rectangle(20, 20) },
  stripes: [Stripe { dye: :red, width: 4 }],
}

const recolored = Fragment { ..scrap, stripes: [Stripe { dye: :purple, width: 4 }] }

fn study_of(fragment: Fragment) -> Text {
  json.encode(Study { title: "Tomb 4", fragments: [fragment] })
}

fn open_scrap() -> BrowserTab {
  tab = open_blank_tab()
  tab.store(:local, "study", study_of(scrap))
  tab.visit("/")
  tab
}

fn saved_fragments(tab: BrowserTab) -> List<Fragment> {
  from_json(tab.stored(:local, "study") else "")?.fragments else []
}

test "a correction doesn't overwrite one that another tab made while the record was open" {
  tab = open_scrap()
  tab.click("Edit")
  tab.click("Left selvedge")
  tab.store(:local, "study", study_of(recolored))
  tab.type("Name", "Scrap b")
  tab.click("Save fragment")
  ours = Fragment { ..scrap, id: 2, name: "Scrap b", edges: Edges { left: true } }
  expect saved_fragments(tab) == [recolored, ours]
}
