// The board on which the leader arranges questions. Lecturers see it too, but can't move anything.
import icons { Icon }
import extra/sortable
import widgets/menus
import ../../share/coverage
import ../../share/exam { Exam, Part, section_label }
import ../../share/question { Question }
import ../../share/readiness
import ../../src/papers
import ../../src/sections
import ./impact_panel { ImpactPanel }
import ./layout { Isolated }
import ./marks { marks_text, Shares }
import ./paper_layout { PaperLayout }
import ./section_forms { NewSectionForm, SectionButtons }

view SectionsScreen(id: Text) at "/papers/{id}/sections" in PaperLayout {
  live paper = await Server.papers.get(id)

  // A move shows at once, and goes back if the server refuses it.
  live shown = {
    var moved = copy @paper.exam
    for call in Server.sections.place.pending {
      if call.args.paper_id == id {
        moved.plan.place(call.args.question_id, call.args.section_id, call.args.before)
      }
    }

    moved
  }

  <title>"Sections"</title>
  <header>
    <hgroup>
      <h1>"Sections"</h1>
      <p>
        "The paper is worth {coverage.worth(@shown.parts()).text()} marks. "
        if @paper.is_leader {
          "Drag a question to move it."
        } else {
          <Isolated name={@paper.leader}/> " arranges it."
        }
      </p>
    </hgroup>
  </header>
  if @paper.is_leader and @paper.status is :approved(_) {
    <p class="alert warning">"You've approved this paper. Any change here clears that."</p>
  }
  <div class="with-aside">
    <Board id={id} paper={@shown} may_move={@paper.is_leader}/>
    <ImpactPanel saved={@shown} proposed={@shown}>
      "The line across each bar is its minimum."
    </ImpactPanel>
  </div>
}

view Board(id: Text, paper: Exam, may_move: Bool) {
  // There's a list for each section, and then one for the spares.
  live parts = paper.parts()
  live lists = @parts.map(part => part.questions) + [paper.spares()]
  live board = sortable.board(
    @lists,
    it => it.id,
    it => "{it.content.title}",
    on.move: Server.sections.place(id, value.id, @parts.get(value.to.list)?.id, value.before),
  )

  <div class="stack parts">
    for index, part in @parts {
      <div class="part">
        <PartHeading part={part}>
          if may_move and paper.plan.sections.get(index) is some(section) {
            <SectionButtons
              id={id}
              section={section}
              label={part.label}
              above_id={@parts.get(index - 1)?.id}
            />
          }
        </PartHeading>
        // allow(old-index): It only says which list to draw. A move is sent by its ids.
        <Questions
          id={id}
          paper={paper}
          may_move={may_move}
          board={@board}
          index={index}
          label={part.label}
        />
      </div>
    }
    if may_move { <NewSectionForm id={id}/> }
    <div class="spares">
      <div class="heading">
        <h2>"Spare questions"</h2><span class="muted">"These aren't on the paper."</span>
      </div>
      <Questions
        id={id}
        paper={paper}
        may_move={may_move}
        board={@board}
        index={@parts.size}
        label="Spare questions"
      />
    </div>
  </div>
}

view Questions(
  id: Text,
  paper: Exam,
  may_move: Bool,
  board: sortable.board<Question, Text>,
  index: Size,
  label: Str,
) {
  if may_move {
    <sortable.Column board={board} index={index} label={label} class="questions">
      view row(listed) {
        <QuestionRow id={id} paper={paper} listed={listed} may_move={true}/>
      }
    </sortable.Column>
  } else {
    <ul class="questions fixed" aria-label={label}>
      for listed in board.rows(index) {
        <li><QuestionRow id={id} paper={paper} listed={listed} may_move={false}/></li>
      }
    </ul>
  }
}

view PartHeading(part: Part, children: view()) {
  <div class="heading">
    <div>
      <h2>{part.heading()}</h2>
      <small class="muted">"{part.instruction()} · {coverage.worth([part]).text()} marks"</small>
    </div>
    if part.required > part.questions.size { <span class="badge danger">"Too few questions"</span> }
    if readiness.is_uneven(part) { <span class="badge warning">"Unequal marks"</span> }
    children()
  </div>
}

view QuestionRow(id: Text, paper: Exam, listed: Question, may_move: Bool) {
  <div class="question">
    if paper.place_of(listed.id) is some(place) {
      <span class="question-number">"{place.number}"</span>
    }
    <div>
      <a href="/papers/{id}/questions/{listed.id}"><Isolated name={listed.content.title}/></a>
      <small class="muted">" by " <Isolated name={listed.author}/></small>
      <Shares content={listed.content} topics={paper.plan.topics}/>
    </div>
    <small class="worth">{marks_text(listed.content.marks())}</small>
    if may_move { <MoveMenu id={id} paper={paper} listed={listed}/> }
  </div>
}

view MoveMenu(id: Text, paper: Exam, listed: Question) {
  fn move_to(section_id: Text?) { Server.sections.place(id, listed.id, section_id, none) }

  <menus.Menu
    aria-label="Send {listed.content.title} to"
    class="ghost icon small"
    disabled={paper.plan.sections.is_empty()}
  >
    view label() { <Icon name={icons.arrow_right_left}/> }
    for index, section in paper.plan.sections if not section.question_ids.has(listed.id) {
      <menus.MenuItem on.click={move_to(section.id)}>
        "Move to {section_label(index)}"
      </menus.MenuItem>
    }
    if paper.plan.has_placed(listed.id) {
      <menus.MenuItem on.click={move_to(none)}>"Make it spare"</menus.MenuItem>
    }
  </menus.Menu>
}
