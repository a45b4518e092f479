// The leader's controls for groups.
import calls
import editing { Draft }
import icons { Icon }
import widgets/dialog
import ../../share/plan { Group, Topic }
import ../../src/groups
import ./layout { Field }
import ./marks { TopicName, TopicNames }
import ./subject_forms { SubjectButtons, SubjectFields }

// `ticked` has the ids of the topics that are ticked in the chart. `on.add` is given the group's
// id.
pub view NewGroupForm(id: Text, topics: [Topic], ticked: [Text], on.add: Text) {
  <form
    class="add-row"
    key={id}
    on.submit={
      // allow(unchecked-edit): It only adds a group, and replaces nothing.
      group_id = await Server.groups.add(id, ticked, form)
      form.reset()
      await on.add(group_id)
    }
  >
    <Field label="New group" name="name" required autocomplete="off"/>
    <Field label="Group's minimum" name="minimum" inputmode="numeric" value="0" required/>
    <button><Icon name={icons.plus}/>"Add group"</button>
    <p class="hint">
      if ticked.size < 2 {
        <small class="muted">"First tick its topics in the chart."</small>
      } else {
        <TopicNames ids={ticked} topics={topics}/>
      }
    </p>
  </form>
}

pub view GroupButtons(id: Text, group: Group, topics: [Topic]) {
  live decision = calls.deciding_on(group)
  var is_editing = false

  <SubjectButtons
    name={group.grouping.name}
    removal_detail="Its topics stay."
    on.edit={@is_editing = true}
    on.remove={await Server.groups.remove(id, @decision.seen)}
  />
  if @is_editing {
    <GroupDialog id={id} group={group} topics={topics} on.close={@is_editing = false}/>
  }
}

view GroupDialog(id: Text, group: Group, topics: [Topic], on.close) {
  var draft = Draft.of(group.grouping)

  <dialog.Dialog aria-label="Edit the group" on.close={on.close()}>
    <form
      edits={edit @draft}
      key={group.id}
      on.submit={
        await Server.groups.update(id, group.id, form)
        on.close()
      }
    >
      <SubjectFields
        title="Edit the group"
        name={edit @draft.name}
        minimum={edit @draft.minimum}
        on.cancel={on.close()}
      >
        <fieldset>
          <legend>"Topics"</legend>
          for index, topic in topics {
            <label>
              <input type="checkbox" value={topic.id} checked={edit @draft.topic_ids}/>
              <TopicName index={index} name={topic.target.name}/>
            </label>
          }
        </fieldset>
      </SubjectFields>
    </form>
  </dialog.Dialog>
}
