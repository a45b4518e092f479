// The leader's controls for groups.
import calls
import editing { Draft }
import icons { Icon }
import widgets/dialog
import ../../share/direction { isolated }
import ../../share/plan { Group, Topic }
import ../../src/groups
import ./layout { Field, IconButton }
import ./marks { TopicName, TopicNames }

// `ticked` has the ids of the topics that are ticked in the chart. `on.add` is given the group's
// id.
pub view NewGroupForm(id: Text, topics: [Topic], ticked: [Text], on.add: Text) {
  <form
    class="add-row"
    key={id}
    on.submit={
      // allow(unchecked-edit): It only adds a group, and replaces nothing.
      group_id = await Server.groups.add(id, ticked, form)
      form.reset()
      await on.add(group_id)
    }
  >
    <Field label="New group" name="name" required autocomplete="off"/>
    <Field label="Group's minimum" name="minimum" inputmode="numeric" value="0" required/>
    <button><Icon name={icons.plus}/>"Add group"</button>
    <p class="hint">
      if ticked.size < 2 {
        <small class="muted">"First tick its topics in the chart."</small>
      } else {
        <TopicNames ids={ticked} topics={topics}/>
      }
    </p>
  </form>
}

pub view GroupButtons(id: Text, group: Group, topics: [Topic]) {
  live name = group.grouping.name
  live decision = calls.deciding_on(group)
  var is_editing = false

  fn remove() {
    if await dialog.confirm(
      "Remove {isolated(@name)}?",
      detail: "Its topics stay.",
      accept: "Remove",
      is_destructive: true,
    ) {
      await Server.groups.remove(id, @decision.seen)
    }
  }

  <IconButton
    icon={icons.pencil}
    label="Edit {@name}"
    tip="Edit {isolated(@name)}"
    on.click={@is_editing = true}
  />
  <IconButton
    icon={icons.trash_2}
    label="Remove {@name}"
    tip="Remove {isolated(@name)}"
    on.click={await remove()}
  />
  if @is_editing {
    <GroupDialog id={id} group={group} topics={topics} on.close={@is_editing = false}/>
  }
}

view GroupDialog(id: Text, group: Group, topics: [Topic], on.close) {
  var draft = Draft.of(group.grouping)

  <dialog.Dialog aria-label="Edit the group" on.close={on.close()}>
    <form
      edits={edit @draft}
      key={group.id}
      on.submit={
        await Server.groups.update(id, group.id, form)
        on.close()
      }
    >
      <h2>"Edit the group"</h2>
      <Field label="Name" value={edit @draft.name} required/>
      <Field
        label="Minimum marks"
        inputmode="numeric"
        value={edit @draft.minimum}
        required
        autofocus
      />
      <fieldset>
        <legend>"Topics"</legend>
        for index, topic in topics {
          <label>
            <input type="checkbox" value={topic.id} checked={edit @draft.topic_ids}/>
            <TopicName index={index} name={topic.target.name}/>
          </label>
        }
      </fieldset>
      <footer>
        <button type="button" on.click={on.close()}>"Cancel"</button>
        <button class="primary">"Save"</button>
      </footer>
    </form>
  </dialog.Dialog>
}
