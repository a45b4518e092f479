// The leader's controls for topics.
import calls
import editing { Draft }
import icons { Icon }
import widgets/dialog
import ../../share/plan { Topic }
import ../../src/topics
import ./layout { Field }
import ./subject_forms { SubjectButtons, SubjectFields }

pub view NewTopicForm(id: Text) {
  <form
    class="add-row"
    key={id}
    on.submit={
      _ = await Server.topics.add(id, form)
      form.reset()
      Window.focus("new-topic")
    }
  >
    <Field label="New topic" id="new-topic" name="name" required autocomplete="off"/>
    <Field label="Its minimum" name="minimum" inputmode="numeric" value="0" required/>
    <button><Icon name={icons.plus}/>"Add topic"</button>
  </form>
}

pub view TopicButtons(id: Text, topic: Topic) {
  live decision = calls.deciding_on(topic)
  var is_editing = false

  <SubjectButtons
    name={topic.target.name}
    on.edit={@is_editing = true}
    on.remove={await Server.topics.remove(id, @decision.seen)}
  />
  if @is_editing {
    <TopicDialog id={id} topic={topic} on.close={@is_editing = false}/>
  }
}

view TopicDialog(id: Text, topic: Topic, on.close) {
  var draft = Draft.of(topic.target)

  <dialog.Dialog aria-label="Edit the topic" on.close={on.close()}>
    <form
      edits={edit @draft}
      key={topic.id}
      on.submit={
        await Server.topics.update(id, topic.id, form)
        on.close()
      }
    >
      <SubjectFields
        title="Edit the topic"
        name={edit @draft.name}
        minimum={edit @draft.minimum}
        on.cancel={on.close()}
      />
    </form>
  </dialog.Dialog>
}
