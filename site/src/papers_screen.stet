// The first screen, which lists the papers that someone works on.
import icons { Icon }
import router
import widgets/dialog
import ../../src/papers { ListedPaper }
import ../../src/sample
import ../../src/team { Offer }
import ./approval_banner { StatusBadge }
import ./layout { Field, Isolated, Shell }
import ./span_bar { SpanBar }

view PapersScreen() at "/" in Shell {
  live mine = await Server.papers.list()
  live offers = await Server.team.offers()
  var is_starting = false

  <title>"Your papers"</title>
  <header>
    <hgroup>
      <h1>"Your papers"</h1>
      <p>"See how much of each topic a student could avoid, before they do."</p>
    </hgroup>
    <button
      class="ghost"
      on.click={
        id = await Server.sample.load()
        router.push("/papers/{id}")
      }
    >
      "Try a sample"
    </button>
    <button class="primary" on.click={@is_starting = true}>
      <Icon name={icons.plus}/>
      "New paper"
    </button>
  </header>
  for offer in @offers { <OfferCard offer={offer}/> }
  if @mine.is_empty() {
    <div class="empty">
      <Icon name={icons.files}/>
      <h2>"No papers yet"</h2>
      <p>"Start one if you lead a course, or ask its leader to invite you."</p>
    </div>
  }
  <ul class="paper-cards">
    for paper in @mine { <PaperCard paper={paper}/> }
  </ul>
  if @is_starting { <NewPaperDialog on.close={@is_starting = false}/> }
}

view OfferCard(offer: Offer) {
  <div class="card row offer">
    <Icon name={icons.mail_open}/>
    // The address comes first, so that a name can't be made to look like it.
    <p>
      <strong>{offer.leader_email}</strong>
      " (" <Isolated name={offer.leader}/> ") leads "
      <strong><Isolated name={offer.course}/></strong>
      ", " <Isolated name={offer.sitting}/> ". You're invited to write for it."
    </p>
    <button
      class="ghost"
      aria-label="Decline {offer.course}"
      on.click={await Server.team.decline(offer.paper_id)}
    >
      "Decline"
    </button>
    <button aria-label="Accept {offer.course}" on.click={await Server.team.accept(offer.paper_id)}>
      "Accept"
    </button>
  </div>
}

view PaperCard(paper: ListedPaper) {
  live topics = paper.standings.filter(it => not it.subject.is_group)
  live scale = span_bar.scale_for(@topics)
  live short_topics = @topics.count(it => it.shortfall() > 0)
  live short_groups = paper.standings.count(it => it.subject.is_group and it.shortfall() > 0)

  <li class="card paper-card">
    <hgroup>
      <h2 dir="auto"><a href="/papers/{paper.id}">{paper.heading.course}</a></h2>
      <p dir="auto">{paper.heading.sitting}</p>
    </hgroup>
    <div class="bars" aria-hidden="true">
      for standing in @topics.first_items(8) key standing.subject.id {
        <SpanBar standing={standing} scale={@scale}/>
      }
    </div>
    <p class="row">
      <StatusBadge status={paper.status}/>
      if @short_topics > 0 {
        <span class="badge danger">"{@short_topics.with_noun("topic", "topics")} short"</span>
      }
      if @short_groups > 0 {
        <span class="badge danger">"{@short_groups.with_noun("group", "groups")} short"</span>
      }
    </p>
    <small class="row muted">
      <span>
        "Led by " <Isolated name={if paper.is_leader { "you" } else { paper.leader }}/>
      </span>
      <span class="end">{paper.question_count.with_noun("question", "questions")}</span>
    </small>
  </li>
}

view NewPaperDialog(on.close) {
  <dialog.Dialog aria-label="Start a paper" on.close={on.close()}>
    <form
      on.submit={
        id = await Server.papers.start(form)
        router.push("/papers/{id}")
      }
    >
      <h2>"Start a paper"</h2>
      <Field label="Course" name="course" placeholder="Introduction to Statistics" required/>
      <Field label="Sitting" name="sitting" placeholder="Final exam, May 2027" required/>
      <footer>
        <button type="button" on.click={on.close()}>"Cancel"</button>
        <button class="primary">"Start the paper"</button>
      </footer>
    </form>
  </dialog.Dialog>
}
