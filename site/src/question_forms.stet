// The screens on which a lecturer writes a question, and edits one of their own.
import editing { Draft }
import form_state
import router
import ../../share/plan { Topic }
import ../../share/question { Content, Share }
import ../../src/papers { OpenPaper }
import ../../src/questions
import ./impact_panel { ImpactPanel }
import ./layout { Field, Isolated }
import ./marks { marks_text, SplitBar, TopicName }
import ./paper_layout { PaperLayout }

// `like` is the id of a question to start from, which may be someone else's.
view NewQuestionScreen(id: Text, like: Text = "") at "/papers/{id}/questions/new" in PaperLayout {
  live paper = await Server.papers.get(id)
  live topics = @paper.exam.plan.topics
  live original = @paper.exam.question(like)?.content
  var draft = Draft<Content>.blank().preset((edit new) => {
    if @original is some(original) {
      new.set(original.spread_over(@topics))
    } else {
      new.shares.set(@topics.map(topic => Share { topic_id: topic.id, marks: 0 }))
    }
  })

  // A preset is ignored once someone has begun typing, and the leader may add a topic after that.
  task offer_new_topics {
    restart on @topics

    for topic in @topics {
      if @draft.shares.any(share => share.topic_id.value() == topic.id) { continue }
      @draft.shares.push(Draft.of(Share { topic_id: topic.id, marks: 0 }))
    }
  }

  <title>"Write a question"</title>
  <h1>"Write a question"</h1>
  <div class="with-aside">
    <form
      id="question-form"
      data-never-store=""
      edits={edit @draft}
      key={like}
      on.submit={
        question_id = await Server.questions.add(id, form)
        form.reset()
        router.push("/papers/{id}/questions/{question_id}")
      }
    >
      <QuestionFields draft={edit @draft} paper={@paper}/>
      <footer>
        <button type="button" on.click={router.push("/papers/{id}/questions")}>"Cancel"</button>
        <button class="primary">"Add the question"</button>
      </footer>
    </form>
    <ImpactPanel saved={@paper.exam} proposed={@paper.exam}>
      "Your question will count once the leader puts it in a section."
    </ImpactPanel>
  </div>
}

view EditQuestionScreen(
  id: Text,
  question_id: Text,
) at "/papers/{id}/questions/{question_id}/edit" in PaperLayout {
  live paper = await Server.papers.get(id)
  live content = await Server.questions.to_edit(id, question_id)
  var draft = Draft.of(@content)
  live proposed = @paper.exam.with_content(question_id, typed_marks(@draft))

  <title>"Edit your question"</title>
  <h1>"Edit your question"</h1>
  <div class="with-aside">
    <form
      id="question-form"
      data-never-store=""
      edits={edit @draft}
      key={question_id}
      on.submit={
        await Server.questions.update(id, question_id, form)
        router.push("/papers/{id}/questions/{question_id}")
      }
    >
      <QuestionFields draft={edit @draft} paper={@paper}/>
      <footer>
        <button type="button" on.click={router.push("/papers/{id}/questions/{question_id}")}>
          "Cancel"
        </button>
        <button class="primary">"Save"</button>
      </footer>
    </form>
    <ImpactPanel saved={@paper.exam} proposed={@proposed}>
      if @paper.exam.plan.has_placed(question_id) {
        "These follow your marks as you type them."
      } else {
        "This question is spare, so it doesn't count yet."
      }
    </ImpactPanel>
  </div>
}

view QuestionFields(edit draft: Draft<Content>, paper: OpenPaper) {
  // Left to itself, the page would bring back the words without the marks. Once someone has agreed
  // to leave, it brings back nothing.
  task ask_before_leaving {
    run while form_state.is_dirty("question-form")

    await router.ask_before_leaving("Leave without saving this question?")
  }

  <Field label="Title" value={edit @draft.title} required autocomplete="off"/>
  <div>
    <label>"Wording" <textarea class="wording" value={edit @draft.wording}></textarea></label>
  </div>
  <MarkFields draft={edit @draft} topics={paper.exam.plan.topics}/>
  if paper.status is :approved(_) {
    <p class="alert warning">
      <span>
        <Isolated name={paper.leader}/> " has approved this paper. Saving a change clears that."
      </span>
    </p>
  }
}

view MarkFields(edit draft: Draft<Content>, topics: [Topic]) {
  live typed = typed_marks(@draft)

  <fieldset>
    <legend>"Marks for each topic"</legend>
    if topics.is_empty() {
      <p class="muted">"The leader has to list the topics first."</p>
    }
    <div class="mark-fields">
      for row, share in @draft.shares {
        index = topics.find_where(topic => topic.id == share.topic_id.value())
        <div>
          <label>
            if index is some(at) {
              <TopicName index={at} name={topics[at].target.name}/>
            } else {
              "A removed topic"
            }
            <input
              inputmode="numeric"
              value={edit @draft.shares[row].marks}
              on.change={
                if @draft.shares[row].marks.text().is_blank() { @draft.shares[row].marks.set(0) }
              }
            />
          </label>
        </div>
      }
    </div>
    <div class="total">
      <SplitBar content={@typed} topics={topics}/>
      <output>"{marks_text(@typed.marks())} in all"</output>
    </div>
  </fieldset>
}

// The marks as they stand in the form, leaving out any that aren't numbers yet.
fn typed_marks(draft: Draft<Content>) -> Content {
  Content { title: "Draft", shares: draft.shares.filter_map(share => share.value()) }
}
