import widgets/tooltips

import ./views/inspector { Inspector }
import ./views/sizes { Sizes }
import ./views/tray { Tray }
import ./views/worktable { Worktable }

view Page() {
  <div class="app">
    <header class="bar"><h1>"Textile Fragment Layout Table"</h1></header>
    <main class="workspace"><Worktable/><Tray/><Sizes/><Inspector/></main>
    <tooltips.Tooltips/>
  </div>
}
