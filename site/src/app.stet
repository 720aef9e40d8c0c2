import ./views/dining_table { DiningTable }
import ./views/notebook { Notebook }
import ./views/receipt { Receipt }

view Page() {
  <div class="restaurant light">
    <header class="masthead">
      <h1>"Nine Friends, " <em>"One Bill"</em></h1>
    </header>
    <main class="dinner">
      <DiningTable/>
      <Notebook/>
      <Receipt/>
    </main>
  </div>
}
