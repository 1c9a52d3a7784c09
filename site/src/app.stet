import ./views/stage { Stage }

view Page() {
  <main class="light">
    <header><h1>"Splitting the Slate"</h1></header>
    <div class="stage"><Stage/></div>
  </main>
}
