import ./picture { Picture }

view Page() {
  <main class="dark">
    <h1>"How the Pack Broke"</h1>
    <Picture/>
  </main>
}
