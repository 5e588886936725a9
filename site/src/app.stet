import ./views/proofs { Proofs }

view Page() {
  <div class="app">
    <header class="masthead">
      <h1>"Table Heads That Span"</h1>
    </header>
    <main>
      <aside></aside>
      <Proofs/>
    </main>
  </div>
}
