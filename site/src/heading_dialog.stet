// The leader's form for what's printed at the top of a paper.
import editing { Draft }
import widgets/dialog
import ../../share/plan { Heading }
import ../../src/papers
import ./layout { Field }

pub view HeadingDialog(id: Text, heading: Heading, on.close) {
  var draft = Draft.of(heading)

  <dialog.Dialog aria-label="The paper's heading" on.close={on.close()}>
    <form
      edits={edit @draft}
      key={id}
      on.submit={
        await Server.papers.set_heading(id, form)
        on.close()
      }
    >
      <h2>"The paper's heading"</h2>
      <Field label="Course" value={edit @draft.course} required/>
      <Field label="Sitting" value={edit @draft.sitting} required/>
      <div>
        <label>"Instructions" <textarea value={edit @draft.instructions}></textarea></label>
      </div>
      <footer>
        <button type="button" on.click={on.close()}>"Cancel"</button>
        <button class="primary">"Save"</button>
      </footer>
    </form>
  </dialog.Dialog>
}
