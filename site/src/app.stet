import site
import widgets/dialog
import widgets/tabs
import ./drill/rules { Rule }
import ./state
import ./views/progress { Progress }
import ./views/reference { Rulebook }
import ./views/sheet { Sheet }
import ./views/sidebar { Sidebar }

// The built site works in any folder.
const config = site.Config { base: "./" }

// The record is only ever erased after someone has been asked, and has said yes.
claim before state.erase() { dialog.confirm returned true }

// Nothing else is saved but by a move.
claim never uses Storage.set except [state.play, state.erase]

table Screen | label: Str {
  drill      | "Drill"
  rulebook   | "Rulebook"
  record     | "Your record"
}

var screen = Screen.drill

fn drill(rule: Rule) {
  state.play(:choose(rule))
  @screen = :drill
}

view Page() {
  <div class="page">
    <header>
      <h1>"Derivatives " <mark>"rule by rule"</mark></h1>
      <tabs.Tabs
        id="screens"
        aria-label="Screens"
        items={Screen.all}
        selected={@screen}
        on.select={@screen = value}
      >
        view label(item) { "{item.label}" }
      </tabs.Tabs>
    </header>
    <main>
      <tabs.Panel id="screens">
        // The drill is only hidden, so that a half-typed answer is still there afterward.
        <div class="drill" hidden={@screen != :drill}>
          <div>
            if state.is_unreadable {
              <p class="alert warning" role="status">
                "Your saved record couldn't be read, so the drill has started afresh. "
                "The old text is kept in this browser."
              </p>
            }
            <Sheet key={state.session.question_key()}/>
          </div>
          <Sidebar/>
        </div>
        if @screen == :rulebook {
          <Rulebook record={state.session.record} on.drill={drill(value)}/>
        }
        if @screen == :record { <Progress record={state.session.record}/> }
      </tabs.Panel>
    </main>
    <dialog.ConfirmDialog/>
  </div>
}
