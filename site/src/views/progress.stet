// The record: some totals, the faults that are made most, and the latest answers.
import fields
import extra/data_table
import widgets/dialog
import ../drill/record { Entry, Outcome, Record, answers_kept }
import ../math/notation { written }
import ../math/parse { reading }
import ../state
import ./formula { Formula }

pub view Progress(record: Record) {
  if record.answered == 0 {
    <p class="empty">"Nothing is recorded yet. Answer a question, and it'll be here."</p>
  } else {
    <div class="progress">
      <dl>
        <div><dt>"Answers"</dt><dd>{record.answered}</dd></div>
        <div><dt>"Right"</dt><dd>{record.right}</dd></div>
        <div><dt>"Traced to a slip"</dt><dd>{record.traced}</dd></div>
        <div><dt>"Ladders climbed"</dt><dd>{record.ladders_climbed}</dd></div>
      </dl>
      <UsualSlips record={record}/>
      <History entries={record.history}/>
      <footer>
        <span class="muted">"Your record is kept in this browser, and nowhere else."</span>
        <button class="ghost danger" on.click={ask_to_erase()}>"Erase my record"</button>
      </footer>
    </div>
  }
}

action ask_to_erase() {
  skip if running

  detail = "Your answers, dots and ladders will all go."
  if await dialog.confirm(
    "Erase your record?",
    detail: detail,
    accept: "Erase",
    is_destructive: true,
  ) {
    state.erase()
  }
}

view UsualSlips(record: Record) {
  live ranked = record.usual_slips()

  <section class="slips">
    <h2>"Your usual slips"</h2>
    if @ranked.first() is some((_, most)) {
      <ol>
        for (fault, count) in @ranked key fault.name {
          <li>
            <span>{fault.title}</span><b>{count}</b>
            <i style.width="{100 * count / max(1, most)}%"></i>
          </li>
        }
      </ol>
    } else {
      <p class="muted">"None so far."</p>
    }
  </section>
}

data Row { number: Int, question: Text, answer: Text, outcome: Text, is_right: Bool }
Row is fields.Fields

fn row_for(entry: Entry) -> Row {
  Row {
    number: entry.number,
    question: written(entry.question),
    answer: entry.typed,
    outcome: describe(entry.outcome),
    is_right: entry.outcome is :right,
  }
}

fn describe(outcome: Outcome) -> Text {
  match outcome {
    :right => "Right"
    :untraced => "Wrong, not traced"
    :traced(faults) => faults.map(fault => fault.title).join("; ")
  }
}

view History(entries: List<Entry>) {
  live columns = [
    data_table.column("number", "No.", numeric: true),
    data_table.column("question", "Question", sortable: false),
    data_table.column("answer", "Your answer", sortable: false),
    data_table.column("outcome", "Outcome"),
  ]
  live table =
    data_table.table(entries.map(entry => row_for(entry)), row => "{row.number}", @columns)

  <section class="history">
    <h2>"Latest answers " <small class="muted">"up to {answers_kept}"</small></h2>
    <data_table.Table table={@table} label="Latest answers">
      view cell(row, field) {
        match field {
          "question" => <Typeset text={row.question}/>
          "answer" => <Typeset text={row.answer}/>
          "outcome" => <span class="outcome" class.is-right={row.is_right}>{row.outcome}</span>
          else => "{row.number}"
        }
      }
    </data_table.Table>
    <data_table.Footer table={@table}/>
  </section>
}

view Typeset(text: Str) {
  if reading(text) is some(expr) { <Formula expr={expr}/> } else { "{text}" }
}
