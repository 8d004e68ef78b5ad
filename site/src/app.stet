view Page() {
  <main class="flow"><h1>"Room for a Postscript"</h1></main>
}
