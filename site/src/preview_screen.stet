// The paper as a student would get it, to try a choice of questions on, or to print.
import icons { Icon }
import ../../share/coverage { Aim }
import ../../share/direction { isolated }
import ../../share/exam { Exam, Part }
import ../../share/plan { Topic }
import ../../src/papers { OpenPaper }
import ./heading_dialog { HeadingDialog }
import ./layout { Isolated }
import ./marks { marks_text, Shares, SubjectName }
import ./paper_layout { PaperLayout }
import ./reading { NoteReading }

// `dodge` is the id of a topic or a group, and the screen opens with the choice that dodges it.
view PreviewScreen(id: Text, dodge: Text? = none) at "/papers/{id}/preview" in PaperLayout {
  live paper = await Server.papers.get(id)
  var is_editing = false
  var ticked: Set<Text> = if dodge is some(subject_id) {
    best_choice(@paper.exam, topic_ids_of(@paper.exam, subject_id), :dodge)
  } else {
    Set()
  }

  <NoteReading paper={@paper} questions={@paper.exam.placed()}/>
  <title>
    "{isolated(@paper.exam.plan.heading.course)}, {isolated(@paper.exam.plan.heading.sitting)}"
  </title>
  <header class="unprinted">
    <hgroup>
      <h1>"Preview"</h1>
      <p>"Tick questions as a student would, and see what they'd face."</p>
    </hgroup>
    if @paper.is_leader {
      <button class="ghost" on.click={@is_editing = true}>
        <Icon name={icons.pencil}/>"Edit the heading"
      </button>
    }
    <button on.click={Window.print()}><Icon name={icons.printer}/>"Print"</button>
  </header>
  <div class="with-aside">
    <Sheet paper={@paper} ticked={edit @ticked}/>
    <Tally paper={@paper.exam} ticked={edit @ticked}/>
  </div>
  if @is_editing {
    <HeadingDialog id={id} heading={@paper.exam.plan.heading} on.close={@is_editing = false}/>
  }
}

// A topic or a group that has been removed has no marks to dodge.
fn topic_ids_of(paper: Exam, subject_id: Str) -> List<Text> {
  paper.plan.subjects().filter(it => it.id == subject_id).flat_map(it => it.topic_ids)
}

fn best_choice(paper: Exam, topic_ids: [Text], aim: Aim) -> Set<Text> {
  var ids = Set<Text>()
  for part in paper.parts() {
    for index, is_picked in coverage.best_picks(part, topic_ids, aim) {
      if is_picked { ids.add(part.questions[index].id) }
    }
  }

  ids
}

fn is_compulsory(part: Part) -> Bool { part.required >= part.questions.size }

fn picks_in(part: Part, ticked: Set<Text>) -> List<Bool> {
  part.questions.map(it => is_compulsory(part) or ticked.has(it.id))
}

view Sheet(paper: OpenPaper, edit ticked: Set<Text>) {
  live heading = paper.exam.plan.heading
  live parts = paper.exam.parts()

  <article class="exam-sheet">
    <div class="masthead">
      if paper.status is not :approved(_) { <p class="stamp">"Draft, not approved"</p> }
      <h2 dir="auto">{@heading.course}</h2>
      <p><Isolated name={@heading.sitting}/> " · {coverage.worth(@parts).text()} marks"</p>
      <p class="wording"><em>{@heading.instructions}</em></p>
    </div>
    if @parts.is_empty() { <p class="empty">"The paper has no sections yet."</p> }
    for part in @parts {
      <SheetPart part={part} topics={paper.exam.plan.topics} ticked={edit @ticked}/>
    }
  </article>
}

view SheetPart(part: Part, topics: [Topic], edit ticked: Set<Text>) {
  <div class="rubric"><h3>{part.heading()}</h3><em>"{part.instruction()}."</em></div>
  for index, question in part.questions {
    <div class="item">
      <label>
        <input
          type="checkbox"
          class="unprinted"
          aria-label="Answer {question.content.title}"
          disabled={is_compulsory(part)}
          checked={is_compulsory(part) or @ticked.has(question.id)}
          on.change={
            if checked {
              _ = @ticked.add(question.id)
            } else {
              _ = @ticked.swap_remove(question.id)
            }
          }
        />
        <strong>"{part.first_number + index}. " <Isolated name={question.content.title}/></strong>
        <span>"[{marks_text(question.content.marks())}]"</span>
      </label>
      <div class="for-team unprinted"><Shares content={question.content} topics={topics}/></div>
      <p class="wording">{question.content.wording}</p>
    </div>
  }
}

view Tally(paper: Exam, edit ticked: Set<Text>) {
  live parts = paper.parts()
  live mistakes = @parts.filter_map(part => mistake_in(part, @ticked))

  <aside class="card stack sticky unprinted tally">
    <h2>"This student faces"</h2>
    <p role="status" class.warning={not @mistakes.is_empty()}>
      if @mistakes.is_empty() {
        "This choice follows the instructions."
      } else {
        {@mistakes.join(" ")}
      }
    </p>
    for index, subject in paper.plan.subjects() {
      (name, minimum) = (subject.target.name, subject.target.minimum)
      marks =
        @parts.sum(part => coverage.marks_faced(part, picks_in(part, @ticked), subject.topic_ids))
      is_short = @mistakes.is_empty() and marks < minimum
      <div class="topic">
        <div>
          <SubjectName index={index} subject={subject}/>
          if is_short { <small class="danger">"{minimum - marks} short"</small> }
        </div>
        <strong class.danger={is_short}>"{marks}"</strong>
        <button
          class="ghost small"
          aria-label="Dodge {name}"
          on.click={@ticked = best_choice(paper, subject.topic_ids, :dodge)}
        >
          "Dodge"
        </button>
        <button
          class="ghost small"
          aria-label="Seek {name}"
          on.click={@ticked = best_choice(paper, subject.topic_ids, :seek)}
        >
          "Seek"
        </button>
      </div>
    }
  </aside>
}

fn mistake_in(part: Part, ticked: Set<Text>) -> Text? {
  extra = picks_in(part, ticked).count(it => it) - part.answered()
  if extra == 0 { return none }
  "Tick {extra.abs()} {if extra < 0 { "more" } else { "fewer" }} in {part.label}."
}
