// The dialog in which a fixture is added or changed. It stays open if the change is refused.
import widgets/dialog
import ../rules/fixture { Fixture, Name, Position, Span, name_rule, position_rule, span_rule }
import ../rules/wording
import ../state/commands
import ../state/workshop

pub type Subject = new | existing(index: Size, fixture: Fixture)

table Field | label: Str     | advice: Str {
  title     | "Name"         | "The name {name_rule}."
  left      | "Left in mm"   | "Left {position_rule}."
  top       | "Top in mm"    | "Top {position_rule}."
  width     | "Width in mm"  | "Width {span_rule}."
  height    | "Height in mm" | "Height {span_rule}."
}

// What's typed in each field, in their order.
type Entries = [Text; 5]

fn entries_for(subject: Subject) -> Entries {
  :existing(_, it) = subject else return ["", "", "", "", ""]
  [copy it.name, "{it.left}", "{it.top}", "{it.width}", "{it.height}"]
}

data Mistakes { fields: List<Field> }

fn read(entries: Entries) -> Fixture fails Mistakes {
  name = Name.of(entries[0].trim())
  (left, top) = (position(entries[1]), position(entries[2]))
  (width, height) = (span(entries[3]), span(entries[4]))
  if (name, left, top, width, height) is (some(n), some(l), some(t), some(w), some(h)) {
    return Fixture { name: n, left: l, top: t, width: w, height: h }
  }

  is_wrong = [name is none, left is none, top is none, width is none, height is none]
  fail Mistakes { fields: Field.all.filter(field => is_wrong[Int(field)]) }
}

fn position(typed: Str) -> Position? { Position.of(try typed.trim().to_int()) }
fn span(typed: Str) -> Span? { Span.of(try typed.trim().to_int()) }

// Another tab may have changed the list since the form was opened.
fn index_now(subject: Subject) -> Size? {
  :existing(index, fixture) = subject else return none
  if workshop.fixtures.get(index) == fixture { index } else { workshop.fixtures.find(fixture) }
}

pub view FixtureForm(subject: Subject, on.close) {
  var entries = entries_for(subject)
  var mistakes = List<Field>()
  var refusal: Text? = none
  live index = index_now(subject)
  live title = if @index is none { "Add a fixture" } else { "Change a fixture" }

  fn submit() {
    (@mistakes, @refusal) = ([], none)
    fixture = read(@entries) catch wrong {
      @mistakes = wrong.fields
      Window.focus("fixture-{wrong.fields[0].name}")
      return
    }

    is_done = commands.put_fixture(@index, fixture) catch refused {
      @refusal = wording.fixture_refusal(refused)
      return
    }

    if is_done { on.close() }
  }

  <dialog.AlertDialog class="fixture-form" aria-label={@title} on.close={on.close()}>
    <h2>{@title}</h2>
    <p class="muted">
      "Measure right and down from the board's top left corner. Above the board, the top is negative."
    </p>
    if subject is :existing(_, before) and @index is none {
      <p class="alert warning" role="alert">
        "Another tab has changed or removed {before.name}, so this would be a new fixture."
      </p>
    }
    <form on.submit={submit()}>
      for field in Field.all {
        is_wrong = @mistakes.has(field)
        <div class="field-{field.name}">
          <label>
            {field.label}
            <input
              id="fixture-{field.name}"
              autocomplete="off"
              aria-invalid={is_wrong}
              aria-describedby="fixture-{field.name}-advice"
              value={edit @entries[Int(field)]}
            />
          </label>
          <small id="fixture-{field.name}-advice" class="danger">
            if is_wrong { {field.advice} }
          </small>
        </div>
      }
      if @refusal is some(why) { <p class="alert danger" role="alert">{why}</p> }
      <footer>
        <button type="button" on.click={on.close()}>"Cancel"</button>
        <button class="primary">
          if @index is none { "Add" } else { "Save" }
        </button>
      </footer>
    </form>
  </dialog.AlertDialog>
}
