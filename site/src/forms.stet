// The parts that every form is made of.
import widgets/dialog
import ./county { County }
import ./entry { Field, Problem }
import ./workspace

// How every form makes its change. It closes if that works, and otherwise points out the problem.
pub helper submission(on.done) {
  pub var problem: Problem? = none

  pub fn attempt(change: fn() -> County fails Problem) {
    changed = change() catch found {
      @problem = found
      return focus(found.field)
    }

    workspace.save(changed)
    on.done()
  }
}

pub fn field_id(field: Field) -> HtmlName { "field-{field.name}" }

pub fn hint_id(field: Field) -> HtmlName { "hint-{field.name}" }

pub fn focus(field: Field) { Window.focus(field_id(field)) }

// A click outside doesn't close it, so a slip of the mouse can't lose what was typed.
pub view FormDialog(
  title: Str,
  can_delete: Bool = false,
  children: view(),
  on.save,
  on.delete,
  on.close,
) {
  <dialog.AlertDialog role="dialog" aria-label={title} on.close={on.close()}>
    <form on.submit={on.save()}>
      <h2>{title}</h2>
      children()
      <footer>
        if can_delete {
          <button type="button" class="ghost danger delete" on.click={on.delete()}>"Delete"</button>
        }
        <button type="button" on.click={on.close()}>"Cancel"</button>
        <button class="primary">"Save"</button>
      </footer>
    </form>
  </dialog.AlertDialog>
}

pub view TextField(field: Field, label: Str, hint: Str = "", problem: Problem?, edit text: Text) {
  <div class="entry">
    <label for={field_id(field)}>{label}</label>
    <input
      id={field_id(field)}
      autocomplete="off"
      aria-describedby={hint_id(field)}
      aria-invalid={problem?.field == field}
      value={edit @text}
    />
    <Hint field={field} hint={hint} problem={problem}/>
  </div>
}

// A field's hint gives way to its problem.
pub view Hint(field: Field, hint: Str, problem: Problem?) {
  if problem is some(found) and found.field == field {
    <small id={hint_id(field)} class="danger" role="alert">{found.message}</small>
  } else {
    <small id={hint_id(field)} class="muted">{hint}</small>
  }
}
