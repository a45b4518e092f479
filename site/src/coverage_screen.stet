// A paper's first screen, which shows how much of each topic a student could avoid.
import icons { Icon }
import ../../share/coverage { Standing }
import ../../share/plan { Topic }
import ../../src/papers
import ./approval_banner { ApprovalBanner }
import ./dodge_panel { DodgePanel, TrialPanel }
import ./group_forms { NewGroupForm }
import ./marks { SubjectName, TopicNames }
import ./paper_layout { PaperLayout }
import ./remedy_list { RemedyList }
import ./span_bar { Axis, Legend, SpanBar, Verdict }
import ./topic_forms { NewTopicForm }

// Stands in for an id while the ticked topics are open.
const trial = "ticked"

// `topic` is the id of the topic or group that's open, and `ticks` has those of the ticked topics,
// with commas between them. They're in the address, so that they can be linked to.
view CoverageScreen(
  id: Text,
  edit topic: Text = "",
  edit ticks: Text = "",
) at "/papers/{id}" in PaperLayout {
  live paper = await Server.papers.get(id)
  live topics = @paper.exam.plan.topics
  live standings = coverage.standings(@paper.exam)
  live worst = @standings.min_by(it => it.span.fewest - it.subject.target.minimum)
  live ticked =
    @paper.exam.plan.topics_among(@ticks.split(',').map(it => Text(it))).map(it => it.id)
  live is_trying = @topic == trial and @ticked.size >= 2
  live open = if @is_trying {
    none
  } else {
    @standings.first_where(it => it.subject.id == @topic) else @worst
  }

  fn show(topic_id: Text) {
    @topic = topic_id
    Window.scroll_into_view("dodge-heading")
  }

  fn tick(topic_id: Text, is_ticked: Bool) {
    var ids = @ticked.filter(it => it != topic_id)
    if is_ticked { ids.push(topic_id) }
    @ticks = ids.join(",")
    if ids.size >= 2 { @topic = trial }
  }

  <title>"Coverage"</title>
  <header>
    <hgroup>
      <h1>"Coverage"</h1>
      <p>"The fewest and the most marks that a student could face on each topic."</p>
    </hgroup>
  </header>
  <ApprovalBanner paper={@paper}/>
  <div class="with-aside coverage">
    <div class="stack">
      if @standings.is_empty() {
        <NoTopics/>
      } else {
        <Chart
          standings={@standings}
          topics={@topics}
          open_id={@open?.subject.id}
          ticked={@ticked}
          on.choose={show(value)}
          on.tick={tick(value.0, value.1)}
        >
          <Ticks count={@ticked.size} on.show={show(trial)} on.clear={@ticks = ""}/>
        </Chart>
        <Legend/>
      }
    </div>
    if @is_trying {
      <aside><TrialPanel paper={@paper} topic_ids={@ticked}/></aside>
    } else if @open is some(open) {
      // Using the panel holds its topic open, even if another then becomes the worst.
      <aside on.focusin={@topic = open.subject.id}>
        <DodgePanel paper={@paper} standing={open} key={open.subject.id}/>
      </aside>
    } else {
      <FirstSteps id={id}/>
    }
    <div class="stack">
      if @open is some(open) and open.shortfall() > 0 and not @paper.exam.plan.sections.is_empty() {
        <RemedyList paper={@paper} subject={open.subject} key={open.subject.id}/>
      }
      if @paper.is_leader { <NewTopicForm id={id}/> }
      if @paper.is_leader and @topics.size >= 2 {
        <NewGroupForm
          id={id}
          topics={@topics}
          ticked={@ticked}
          on.add={
            @ticks = ""
            @topic = value
          }
        />
      }
    </div>
  </div>
}

// The children go below the topics, if there are two or more.
view Chart(
  standings: [Standing],
  topics: [Topic],
  open_id: Text?,
  ticked: [Text],
  on.choose: Text,
  on.tick: (Text, Bool),
  children: view(),
) {
  // On one axis, a large group would squeeze the topics' bars.
  live topic_scale = span_bar.scale_for(standings.filter(it => not it.subject.is_group))
  live group_scale = span_bar.scale_for(standings.filter(it => it.subject.is_group))

  <div class="chart">
    <div class="line captions" aria-hidden="true">
      <span>"Topic"</span>
      <span class="bar"><Axis scale={@topic_scale}/></span>
      <span class="figure">"Fewest"</span>
      <span class="figure">"Most"</span>
    </div>
    for index, standing in standings key standing.subject.id {
      subject = standing.subject
      scale = if subject.is_group { @group_scale } else { @topic_scale }
      if not subject.is_group {
        <label class="tick">
          <input
            type="checkbox"
            aria-label="Tick {subject.target.name}"
            checked={ticked.has(subject.id)}
            on.change={on.tick((subject.id, checked))}
          />
        </label>
      } else if index == topics.size {
        <div class="line captions groups">
          <h2>"Groups"</h2>
          <span class="bar"><Axis scale={@group_scale}/></span>
        </div>
      }
      <button
        class="plain line"
        aria-pressed={subject.id == open_id}
        on.click={on.choose(subject.id)}
      >
        <span class="label">
          <SubjectName index={index} subject={subject}/>
          <small class="muted">"Minimum {subject.target.minimum}"</small>
        </span>
        <span class="bar"><SpanBar standing={standing} scale={scale}/></span>
        <strong class="figure fewest" class.danger={standing.shortfall() > 0}>
          "{standing.span.fewest}"
        </strong>
        <span class="figure most">"{standing.span.most}"</span>
        <span class="outcome"><Verdict standing={standing}/></span>
        if subject.is_group {
          <span class="named"><TopicNames ids={subject.topic_ids} topics={topics}/></span>
        }
      </button>
      if index > 0 and index == topics.size - 1 { children() }
    }
  </div>
}

view Ticks(count: Int, on.show, on.clear) {
  <p class="row ticks">
    if count < 2 {
      <span class="muted">"Tick two or more topics to try them together."</span>
    } else {
      <button class="small" on.click={on.show()}>"Show these {count} together"</button>
      <button class="ghost small" on.click={on.clear()}>"Untick all"</button>
    }
  </p>
}

view NoTopics() {
  <div class="empty">
    <Icon name={icons.tags}/>
    <h2>"No topics yet"</h2>
    <p>"The leader lists the topics, with the minimum marks that every student should face."</p>
  </div>
}

view FirstSteps(id: Text) {
  <aside class="card stack">
    <h2>"How a paper comes together"</h2>
    <ol class="steps">
      <li>"The leader lists the topics here."</li>
      <li>"They invite the " <a href="/papers/{id}/team">"other lecturers"</a> "."</li>
      <li>
        "Everyone "
        <a href="/papers/{id}/questions">"writes questions"</a>
        ", and divides their marks among the topics."
      </li>
      <li>
        "The leader "
        <a href="/papers/{id}/sections">"arranges them"</a>
        ", and approves the paper once nothing falls short."
      </li>
    </ol>
  </aside>
}
