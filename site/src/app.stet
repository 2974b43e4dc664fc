import ./stage { Stage }

view Page() {
  <main class="light">
    <h1 class="sr-only">"The Bar Stays Up"</h1>
    <Stage/>
  </main>
}
