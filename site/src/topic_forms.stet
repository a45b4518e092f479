// The leader's controls for topics.
import calls
import editing { Draft }
import icons { Icon }
import widgets/dialog
import ../../share/direction { isolated }
import ../../share/plan { Topic }
import ../../src/topics
import ./layout { Field, IconButton }

pub view NewTopicForm(id: Text) {
  <form
    class="add-row"
    key={id}
    on.submit={
      _ = await Server.topics.add(id, form)
      form.reset()
      Window.focus("new-topic")
    }
  >
    <Field label="New topic" id="new-topic" name="name" required autocomplete="off"/>
    <Field label="Its minimum" name="minimum" inputmode="numeric" value="0" required/>
    <button><Icon name={icons.plus}/>"Add topic"</button>
  </form>
}

pub view TopicButtons(id: Text, topic: Topic) {
  live name = topic.target.name
  live decision = calls.deciding_on(topic)
  var is_editing = false

  fn remove() {
    if await dialog.confirm("Remove {isolated(@name)}?", accept: "Remove", is_destructive: true) {
      await Server.topics.remove(id, @decision.seen)
    }
  }

  <IconButton
    icon={icons.pencil}
    label="Edit {@name}"
    tip="Edit {isolated(@name)}"
    on.click={@is_editing = true}
  />
  <IconButton
    icon={icons.trash_2}
    label="Remove {@name}"
    tip="Remove {isolated(@name)}"
    on.click={await remove()}
  />
  if @is_editing {
    <TopicDialog id={id} topic={topic} on.close={@is_editing = false}/>
  }
}

view TopicDialog(id: Text, topic: Topic, on.close) {
  var draft = Draft.of(topic.target)

  <dialog.Dialog aria-label="Edit the topic" on.close={on.close()}>
    <form
      edits={edit @draft}
      key={topic.id}
      on.submit={
        await Server.topics.update(id, topic.id, form)
        on.close()
      }
    >
      <h2>"Edit the topic"</h2>
      <Field label="Name" value={edit @draft.name} required/>
      <Field
        label="Minimum marks"
        inputmode="numeric"
        value={edit @draft.minimum}
        required
        autofocus
      />
      <footer>
        <button type="button" on.click={on.close()}>"Cancel"</button>
        <button class="primary">"Save"</button>
      </footer>
    </form>
  </dialog.Dialog>
}
