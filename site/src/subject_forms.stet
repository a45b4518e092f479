// What the leader's controls for topics and for groups share.
import editing { Draft }
import icons
import widgets/dialog
import ../../share/direction { isolated }
import ../../share/plan { Marks, Name }
import ./layout { Field, IconButton }

// `on.remove` comes only after a confirmation, which adds `removal_detail` to its question.
pub view SubjectButtons(name: Str, removal_detail: Str = "", on.edit, on.remove) {
  fn remove() {
    if await dialog.confirm(
      "Remove {isolated(name)}?",
      detail: removal_detail,
      accept: "Remove",
      is_destructive: true,
    ) {
      await on.remove()
    }
  }

  <IconButton icon={icons.pencil} label="Edit" about={name} on.click={on.edit()}/>
  <IconButton icon={icons.trash_2} label="Remove" about={name} on.click={await remove()}/>
}

// All that's inside the form which edits one. The children are any further fields.
pub view SubjectFields(
  title: Str,
  edit name: Draft<Name>,
  edit minimum: Draft<Marks>,
  on.cancel,
  children: view(),
) {
  <h2>{title}</h2>
  <Field label="Name" value={edit @name} required/>
  <Field label="Minimum marks" inputmode="numeric" value={edit @minimum} required autofocus/>
  children()
  <footer>
    <button type="button" on.click={on.cancel()}>"Cancel"</button>
    <button class="primary">"Save"</button>
  </footer>
}
