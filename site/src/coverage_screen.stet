// A paper's first screen, which shows how much of each topic a student could avoid.
import icons { Icon }
import ../../share/coverage { Standing }
import ../../src/papers
import ./approval_banner { ApprovalBanner }
import ./dodge_panel { DodgePanel }
import ./marks { TopicName }
import ./paper_layout { PaperLayout }
import ./remedy_list { RemedyList }
import ./span_bar { Axis, Legend, SpanBar, Verdict }
import ./topic_forms { NewTopicForm }

// `topic` is the id of the one that's open. It's in the address, so that it can be linked to.
view CoverageScreen(id: Text, edit topic: Text = "") at "/papers/{id}" in PaperLayout {
  live paper = await Server.papers.get(id)
  live standings = coverage.standings(@paper.exam)
  live worst = @standings.min_by(it => it.span.fewest - it.topic.target.minimum)
  live open = @standings.first_where(it => it.topic.id == @topic) else @worst

  fn show(topic_id: Text) {
    @topic = topic_id
    Window.scroll_into_view("dodge-heading")
  }

  <title>"Coverage"</title>
  <header>
    <hgroup>
      <h1>"Coverage"</h1>
      <p>"The fewest and the most marks that a student could face on each topic."</p>
    </hgroup>
  </header>
  <ApprovalBanner paper={@paper}/>
  <div class="with-aside coverage">
    <div class="stack">
      if @open is some(open) {
        <Chart standings={@standings} open_id={open.topic.id} on.choose={show(value)}/>
        <Legend/>
      } else {
        <NoTopics/>
      }
    </div>
    if @open is some(open) {
      // Using the panel holds its topic open, even if another then becomes the worst.
      <aside on.focusin={@topic = open.topic.id}>
        <DodgePanel paper={@paper} standing={open} key={open.topic.id}/>
      </aside>
    } else {
      <FirstSteps id={id}/>
    }
    <div class="stack">
      if @open is some(open) and open.shortfall() > 0 and not @paper.exam.plan.sections.is_empty() {
        <RemedyList paper={@paper} topic={open.topic} key={open.topic.id}/>
      }
      if @paper.is_leader { <NewTopicForm id={id}/> }
    </div>
  </div>
}

view Chart(standings: [Standing], open_id: Str, on.choose: Text) {
  live scale = span_bar.scale_for(standings)

  <div class="chart">
    <div class="line captions" aria-hidden="true">
      <span>"Topic"</span>
      <span class="bar"><Axis scale={@scale}/></span>
      <span class="figure">"Fewest"</span>
      <span class="figure">"Most"</span>
    </div>
    for index, standing in standings key standing.topic.id {
      <button
        class="plain line"
        aria-pressed={standing.topic.id == open_id}
        on.click={on.choose(standing.topic.id)}
      >
        <span class="label">
          <TopicName index={index} name={standing.topic.target.name}/>
          <small class="muted">"Minimum {standing.topic.target.minimum}"</small>
        </span>
        <span class="bar"><SpanBar standing={standing} scale={@scale}/></span>
        <strong class="figure fewest" class.danger={standing.shortfall() > 0}>
          "{standing.span.fewest}"
        </strong>
        <span class="figure most">"{standing.span.most}"</span>
        <span class="outcome"><Verdict standing={standing}/></span>
      </button>
    }
  </div>
}

view NoTopics() {
  <div class="empty">
    <Icon name={icons.tags}/>
    <h2>"No topics yet"</h2>
    <p>"The leader lists the topics, with the minimum marks that every student should face."</p>
  </div>
}

view FirstSteps(id: Text) {
  <aside class="card stack">
    <h2>"How a paper comes together"</h2>
    <ol class="steps">
      <li>"The leader lists the topics here."</li>
      <li>"They invite the " <a href="/papers/{id}/team">"other lecturers"</a> "."</li>
      <li>
        "Everyone "
        <a href="/papers/{id}/questions">"writes questions"</a>
        ", and divides their marks among the topics."
      </li>
      <li>
        "The leader "
        <a href="/papers/{id}/sections">"arranges them"</a>
        ", and approves the paper once no topic falls short."
      </li>
    </ol>
  </aside>
}
