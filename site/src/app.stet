import widgets/dialog
import widgets/shortcuts
import widgets/tabs
import widgets/toasts
import widgets/tooltips

import ./bench
import ./hand
import ./views/bar { Bar, Screen }
import ./views/diagram { Diagram }
import ./views/editor { Editor }
import ./views/inspector { Inspector }
import ./views/sizes { Sizes }
import ./views/tray { Tray }
import ./views/worktable { Worktable }
import ./words

type Shortcut = undo | redo | let_go

const commands: List<shortcuts.Command<Shortcut>> = [
  shortcuts.Command { id: Shortcut.undo, label: "Undo", keys: "mod+z" },
  shortcuts.Command { id: Shortcut.redo, label: "Redo", keys: "mod+shift+z" },
  shortcuts.Command { id: Shortcut.let_go, label: "Abandon a drag", keys: "escape" },
]

var screen = Screen.worktable
var listener = shortcuts.Listener()

fn press(key: KeyEvent) {
  match @listener.press(key, commands) else return {
    :undo => bench.step_back()
    :redo => bench.step_forward()
    :let_go => hand.let_go()
  }
}

view Page() {
  <div class="app" on.keydown={press(event)}>
    <Bar screen={edit @screen}/>
    if bench.is_unreadable {
      <p class="alert danger" role="alert">
        "The study that this browser had saved can’t be read, so this is the sample. "
        "To keep it, choose Study, then Save the unreadable study."
      </p>
    } else if bench.misplaced_count > 0 {
      <p class="alert warning" role="alert">{words.misplaced(bench.misplaced_count)}</p>
    }
    <main>
      <tabs.Panel id="screens">
        match @screen {
          :worktable => <div class="workspace"><Worktable/><Tray/><Sizes/><Inspector/></div>
          :diagram => <Diagram/>
        }
      </tabs.Panel>
    </main>
    <Editor/>
    <dialog.ConfirmDialog/>
    <toasts.ToastList/>
    <tooltips.Tooltips/>
  </div>
}
