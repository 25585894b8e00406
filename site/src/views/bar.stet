// The bar along the top of the page.
import icons { Icon }
import uploads
import widgets/menus
import widgets/tabs

import ../bench
import ../files
import ../rules/sample
import ../rules/study { Study }
import ./editor

pub table Screen | label: Str {
  worktable      | "Table"
  diagram        | "Mounting diagram"
}

pub view Bar(edit screen: Screen) {
  <header class="bar">
    <hgroup>
      <h1 class="eyebrow">"Textile Fragment Layout Table"</h1>
      <input
        aria-label="Name of the study"
        value={bench.current.title}
        on.change={bench.rename(value)}
      />
    </hgroup>
    <tabs.Tabs
      id="screens"
      aria-label="Views"
      items={Screen.all}
      selected={@screen}
      on.select={@screen = value}
    >
      view label(item) { {item.label} }
    </tabs.Tabs>
    <div class="tools">
      <button
        class="ghost icon"
        aria-label="Undo"
        data-tip="Undo"
        disabled={not bench.can_undo}
        on.click={bench.step_back()}
      >
        <Icon name={icons.undo_2}/>
      </button>
      <button
        class="ghost icon"
        aria-label="Redo"
        data-tip="Redo"
        disabled={not bench.can_redo}
        on.click={bench.step_forward()}
      >
        <Icon name={icons.redo_2}/>
      </button>
      <uploads.FileButton
        class="ghost icon"
        aria-label="Open a saved study"
        data-tip="Open a saved study"
        accept=".json"
        multiple={false}
        on.files={for file in value { files.open_file(file) }}
      >
        <Icon name={icons.folder_open}/>
      </uploads.FileButton>
      <StudyMenu/>
      <button class="primary" on.click={editor.begin_new()}>
        <Icon name={icons.pen_tool}/>"Trace a fragment"
      </button>
    </div>
  </header>
}

view StudyMenu() {
  var had_unreadable_study = bench.unreadable_text() is not none

  <menus.Menu class="ghost">
    view label() { "Study" <Icon name={icons.chevron_down}/> }
    <menus.MenuItem on.click={files.download_study()}>"Save to a file"</menus.MenuItem>
    if @had_unreadable_study or bench.is_unreadable {
      <menus.MenuItem on.click={files.download_unreadable_study()}>
        "Save the unreadable study"
      </menus.MenuItem>
    }
    <menus.MenuItem on.click={files.switch_to(Study { title: "Untitled textile", fragments: [] })}>
      "Start a new study"
    </menus.MenuItem>
    <menus.MenuItem on.click={files.switch_to(sample.study())}>"Open the sample"</menus.MenuItem>
  </menus.Menu>
}
