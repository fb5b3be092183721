import ./scope { Scope }

view Page() {
  <div class="page dark">
    <header class="masthead">
      <h1>"Steady the Trace"</h1>
    </header>
    <main><Scope/></main>
  </div>
}
