// The leader's controls for sections.
import calls
import editing { Draft }
import icons { Icon }
import widgets/dialog
import ../../share/plan { Section }
import ../../src/sections
import ./layout { Field, IconButton }

pub view NewSectionForm(id: Text) {
  <form
    class="add-row"
    key={id}
    on.submit={
      _ = await Server.sections.add(id, form)
      form.reset()
    }
  >
    <Field
      label="New section"
      name="title"
      placeholder="Its title, if it has one"
      autocomplete="off"
    />
    <Field label="Students answer" name="required" inputmode="numeric" value="1" required/>
    <button><Icon name={icons.plus}/>"Add section"</button>
  </form>
}

// `above_id` is the section before this one, if there is one.
pub view SectionButtons(id: Text, section: Section, label: Str, above_id: Text?) {
  live decision = calls.deciding_on(section)
  var is_editing = false

  fn remove() {
    if await dialog.confirm(
      "Remove {label}?",
      detail: "Its questions become spare.",
      accept: "Remove",
      is_destructive: true,
    ) {
      await Server.sections.remove(id, @decision.seen)
    }
  }

  if above_id is some(other_id) {
    <IconButton
      icon={icons.arrow_up}
      label="Move {label} up"
      on.click={await Server.sections.move_above(id, section.id, other_id)}
    />
  }
  <IconButton icon={icons.pencil} label="Edit {label}" on.click={@is_editing = true}/>
  <IconButton icon={icons.trash_2} label="Remove {label}" on.click={await remove()}/>
  if @is_editing {
    <SectionDialog id={id} section={section} label={label} on.close={@is_editing = false}/>
  }
}

view SectionDialog(id: Text, section: Section, label: Str, on.close) {
  var draft = Draft.of(section.rubric)

  <dialog.Dialog aria-label="Edit the section" on.close={on.close()}>
    <form
      edits={edit @draft}
      key={section.id}
      on.submit={
        await Server.sections.update(id, section.id, form)
        on.close()
      }
    >
      <h2>"Edit {label}"</h2>
      <Field label="Title" value={edit @draft.title}/>
      <Field label="Questions to answer" inputmode="numeric" value={edit @draft.required} required/>
      <footer>
        <button type="button" on.click={on.close()}>"Cancel"</button>
        <button class="primary">"Save"</button>
      </footer>
    </form>
  </dialog.Dialog>
}
