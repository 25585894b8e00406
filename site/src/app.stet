import ./views/worktable { Worktable }

view Page() {
  <div class="app">
    <header class="bar"><h1>"Textile Fragment Layout Table"</h1></header>
    <main class="workspace"><Worktable/></main>
  </div>
}
