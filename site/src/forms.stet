// The parts that every form is made of.
import widgets/dialog
import ./entry { Field, Problem }

// A click outside doesn't close it, so a slip of the mouse can't lose what was typed.
pub view FormDialog(
  title: Str,
  can_delete: Bool = false,
  children: view(),
  on.save,
  on.delete,
  on.close,
) {
  <dialog.AlertDialog role="dialog" aria-label={title} on.close={on.close()}>
    <form on.submit={on.save()}>
      <h2>{title}</h2>
      children()
      <footer>
        if can_delete {
          <button type="button" class="ghost danger delete" on.click={on.delete()}>"Delete"</button>
        }
        <button type="button" on.click={on.close()}>"Cancel"</button>
        <button class="primary">"Save"</button>
      </footer>
    </form>
  </dialog.AlertDialog>
}

pub view TextField(field: Field, label: Str, hint: Str = "", problem: Problem?, edit text: Text) {
  <div class="entry">
    <label for="field-{field.name}">{label}</label>
    <input
      id="field-{field.name}"
      autocomplete="off"
      aria-describedby="hint-{field.name}"
      aria-invalid={problem?.field == field}
      value={edit @text}
    />
    <Hint field={field} hint={hint} problem={problem}/>
  </div>
}

// A field's hint gives way to its problem.
pub view Hint(field: Field, hint: Str, problem: Problem?) {
  if problem is some(found) and found.field == field {
    <small id="hint-{field.name}" class="danger" role="alert">{found.message}</small>
  } else {
    <small id="hint-{field.name}" class="muted">{hint}</small>
  }
}

pub fn focus(field: Field) { Window.focus("field-{field.name}") }
