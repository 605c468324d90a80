view Page() {
  <main class="flow">
    <h1>"How the Pack Broke"</h1>
  </main>
}
