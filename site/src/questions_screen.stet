// Every question that has been written for a paper, whether or not it's on it.
import fields
import icons { Icon }
import extra/data_table { DataTable }
import ../../share/direction { isolated }
import ../../share/exam { Exam }
import ../../share/question { Question }
import ../../src/papers { OpenPaper }
import ./layout { Isolated }
import ./marks { Shares }
import ./paper_layout { PaperLayout }

// `topics` has their names, so that the search finds them.
pub data Row {
  id: Text,
  title: Text,
  number: Int?,
  section: Text,
  author: Text,
  marks: Int,
  topics: Text,
}

pub Row is fields.Fields

view QuestionsScreen(id: Text) at "/papers/{id}/questions" in PaperLayout {
  live paper = await Server.papers.get(id)
  live rows = @paper.exam.questions.map(it => row_for(@paper.exam, it))
  live columns = [
    data_table.column("title", "Question", cell_class: "wrap", also_shows: ["topics"]),
    data_table.column("author", "Author", filter: true, cell_class: "wrap"),
    data_table.column("section", "Section", filter: true),
    data_table.column("number", "Number"),
    data_table.column("marks", "Marks"),
  ]
  live table = data_table.table(@rows, row => row.id, @columns, default_sort: "number")

  <title>"Questions"</title>
  <header>
    <hgroup>
      <h1>"Questions"</h1>
      <p>"Everyone writes their own. A question is spare until the leader puts it in a section."</p>
    </hgroup>
    <a class="button primary" href="/papers/{id}/questions/new">
      <Icon name={icons.plus}/>"Write a question"
    </a>
  </header>
  <DataTable
    table={@table}
    label="Questions"
    class="in-pane"
    empty="Nobody has written a question yet."
  >
    view cell(row, field) {
      match field {
        "title" => <TitleCell paper={@paper} question_id={row.id}/>
        "author" if @paper.own_question_ids.has(row.id) => <span>
          "{row.author} " <span class="badge primary">"You"</span>
        </span>
        else => "{@table.cell_text(row, field)}"
      }
    }
  </DataTable>
}

view TitleCell(paper: OpenPaper, question_id: Text) {
  live comment_count = paper.comment_counts.get(question_id) else 0

  if paper.exam.question(question_id) is some(listed) {
    <div class="title-cell">
      <a class="row-link" href="/papers/{paper.id}/questions/{question_id}">
        <Isolated name={listed.content.title}/>
      </a>
      if @comment_count > 0 {
        <span class="badge comment-count">{@comment_count.with_noun("comment", "comments")}</span>
      }
      <Shares content={listed.content} topics={paper.exam.plan.topics}/>
    </div>
  }
}

fn row_for(paper: Exam, listed: Question) -> Row {
  place = paper.place_of(listed.id)
  topics = paper.plan.topics.filter(topic => listed.content.marks_on(topic.id) > 0)
  Row {
    id: listed.id,
    title: listed.content.title,
    number: place?.number,
    section: place?.section else "Spare",
    author: isolated(listed.author),  // The table draws it in its filter too.
    marks: listed.content.marks(),
    topics: topics.map(topic => "{topic.target.name}").join(" "),
  }
}
