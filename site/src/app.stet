import ./state
import ./views/sheet { Sheet }

view Page() {
  <main class="flow">
    <h1>"Derivatives Rule by Rule"</h1>
    <Sheet key={state.session.number}/>
  </main>
}
