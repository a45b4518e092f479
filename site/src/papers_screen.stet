// The first screen, which lists the papers that someone works on.
import icons { Icon }
import widgets/dialog
import ../../src/papers { ListedPaper }
import ./layout { Field, Shell }

view PapersScreen() at "/" in Shell {
  live mine = await Server.papers.list()
  var is_starting = false

  <title>"Your papers"</title>
  <header>
    <hgroup>
      <h1>"Your papers"</h1>
      <p>"See how much of each topic a student could avoid, before they do."</p>
    </hgroup>
    <button class="primary" on.click={@is_starting = true}>
      <Icon name={icons.plus}/>
      "New paper"
    </button>
  </header>
  if @mine.is_empty() {
    <div class="empty">
      <Icon name={icons.files}/>
      <h2>"No papers yet"</h2>
      <p>"Start one if you lead a course, or ask its leader to invite you."</p>
    </div>
  }
  <ul class="paper-cards">
    for paper in @mine { <PaperCard paper={paper}/> }
  </ul>
  if @is_starting { <NewPaperDialog on.close={@is_starting = false}/> }
}

view PaperCard(paper: ListedPaper) {
  <li class="card paper-card">
    <hgroup>
      <h2>{paper.heading.course}</h2>
      <p>{paper.heading.sitting}</p>
    </hgroup>
    <small class="muted">"Led by {if paper.is_leader { "you" } else { paper.leader }}"</small>
  </li>
}

view NewPaperDialog(on.close) {
  <dialog.Dialog aria-label="Start a paper" on.close={on.close()}>
    <form
      on.submit={
        _ = await Server.papers.start(form)
        on.close()
      }
    >
      <h2>"Start a paper"</h2>
      <Field label="Course" name="course" placeholder="Introduction to Statistics" required/>
      <Field label="Sitting" name="sitting" placeholder="Final exam, May 2027" required/>
      <footer>
        <button type="button" on.click={on.close()}>"Cancel"</button>
        <button class="primary">"Start the paper"</button>
      </footer>
    </form>
  </dialog.Dialog>
}
