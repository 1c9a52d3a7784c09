view Page() {
  <main class="flow"><h1>"Splitting the Slate"</h1></main>
}
