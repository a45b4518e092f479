// One question, as anyone on the team sees it.
import calls
import icons { Icon }
import router
import widgets/dialog
import widgets/relative_time { RelativeTime }
import ../../share/direction { isolated, quoted }
import ../../share/plan { Topic }
import ../../share/question { Content, Question }
import ../../src/comments
import ../../src/papers
import ../../src/questions
import ../../src/team { Colleague }
import ./comment_thread { CommentThread }
import ./layout { Isolated }
import ./marks { marks_text, SplitBar, TopicName }
import ./paper_layout { PaperLayout }
import ./reading { NoteReading }

view QuestionScreen(
  id: Text,
  question_id: Text,
) at "/papers/{id}/questions/{question_id}" in PaperLayout {
  live paper = await Server.papers.get(id)
  live open = await Server.questions.get(id, question_id)
  live thread = await Server.comments.list(id, question_id)
  live content = @open.question.content
  live place = @paper.exam.place_of(question_id)

  <NoteReading paper={@paper} questions={[@open.question]}/>
  <title>{isolated(@content.title)}</title>
  <header>
    <hgroup>
      <h1 dir="auto">{@content.title}</h1>
      <p>
        if @place is some(place) { "Question {place.number}, in {place.section}" } else { "Spare" }
        " · by "
        <Isolated name={@open.question.author}/> ", "
        <RelativeTime at={@open.edited_at} is_past={true}/>
      </p>
    </hgroup>
    if @open.may_remove and @place is none { <RemoveButton id={id} shown={@open.question}/> }
    if not @open.may_pass_to.is_empty() {
      <PassOnButton id={id} shown={@open.question} colleagues={@open.may_pass_to}/>
    }
    <a class="button ghost" href="/papers/{id}/questions/new?like={question_id}">
      <Icon name={icons.copy_plus}/>"Write one like it"
    </a>
    if @open.may_edit {
      <a class="button primary" href="/papers/{id}/questions/{question_id}/edit">
        <Icon name={icons.pencil}/>"Edit"
      </a>
    }
  </header>
  <div class="with-aside">
    <div class="stack">
      if @content.wording.is_blank() {
        <p class="empty">"This question has no wording yet."</p>
      } else {
        <p class="card wording">{@content.wording}</p>
      }
      <CommentThread id={id} question_id={question_id} thread={@thread}/>
    </div>
    <Division content={@content} topics={@paper.exam.plan.topics}/>
  </div>
}

view Division(content: Content, topics: [Topic]) {
  <aside class="card stack division">
    <h2>{marks_text(content.marks())}</h2>
    <SplitBar content={content} topics={topics}/>
    for index, topic in topics if content.marks_on(topic.id) > 0 {
      <p class="row">
        <TopicName index={index} name={topic.target.name}/>
        <strong class="end">"{content.marks_on(topic.id)}"</strong>
      </p>
    }
  </aside>
}

view RemoveButton(id: Text, shown: Question) {
  live decision = calls.deciding_on(shown)

  fn remove() {
    detail = "This can't be undone, and it clears any approval of the paper."
    if await dialog.confirm(
      "Remove {quoted(shown.content.title)}?",
      detail: detail,
      accept: "Remove it",
      is_destructive: true,
    ) {
      await Server.questions.remove(id, @decision.seen)
      router.replace("/papers/{id}/questions")
    }
  }

  <button class="ghost" on.click={await remove()}><Icon name={icons.trash_2}/>"Remove"</button>
}

view PassOnButton(id: Text, shown: Question, colleagues: [Colleague]) {
  live decision = calls.deciding_on(shown)
  var is_asking = false

  <button class="ghost" on.click={@is_asking = true}><Icon name={icons.forward}/>"Pass on"</button>
  if @is_asking {
    <dialog.Dialog aria-label="Pass the question on" on.close={@is_asking = false}>
      <form on.submit={await Server.questions.pass_on(id, @decision.seen, form)}>
        <h2>"Pass on “" <Isolated name={shown.content.title}/> "”?"</h2>
        <fieldset>
          <legend>"Its new author"</legend>
          // Names aren't unique, so each comes with its address.
          for colleague in colleagues {
            <label>
              <input type="radio" name="person_id" value={colleague.id} required/>
              <span>
                <Isolated name={colleague.name}/> " "
                <span class="muted">"({colleague.email})"</span>
              </span>
            </label>
          }
        </fieldset>
        <p>
          "You'll no longer be able to edit or remove it, and this clears any approval of the paper."
        </p>
        <footer>
          <button type="button" on.click={@is_asking = false}>"Cancel"</button>
          <button class="primary">"Pass it on"</button>
        </footer>
      </form>
    </dialog.Dialog>
  }
}
