import ./views/dining_table { DiningTable }

view Page() {
  <div class="restaurant light">
    <header class="masthead">
      <h1>"Nine Friends, " <em>"One Bill"</em></h1>
    </header>
    <main class="dinner">
      <DiningTable/>
    </main>
  </div>
}
