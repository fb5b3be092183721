import ./screen { Screen }

view Page() {
  <div class="page dark">
    <header class="masthead">
      <h1>"Steady the Trace"</h1>
    </header>
    <main class="scope light"><Screen/></main>
  </div>
}
