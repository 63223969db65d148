import ./state
import ./views/sheet { Sheet }
import ./views/sidebar { Sidebar }

view Page() {
  <div class="page">
    <header>
      <h1>"Derivatives " <mark>"rule by rule"</mark></h1>
    </header>
    <main class="drill">
      <Sheet key={state.session.number}/>
      <Sidebar/>
    </main>
  </div>
}
