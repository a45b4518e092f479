// A paper's first screen, which shows how much of each topic a student could avoid.
import icons { Icon }
import ../../share/coverage { Standing }
import ../../share/plan { Topic }
import ../../src/papers
import ./approval_banner { ApprovalBanner }
import ./dodge_panel { DodgePanel, TrialPanel }
import ./group_forms { NewGroupForm }
import ./marks { SubjectName, TopicNames }
import ./paper_layout { PaperLayout }
import ./remedy_list { RemedyList }
import ./span_bar { Axis, Legend, SpanBar, Verdict }
import ./topic_forms { NewTopicForm }

// What someone has asked to see beside the chart. A subject is a topic or a group.
type Request = subject(id: Text) | ticked_topics

const word_for_ticked = "ticked"

fn Request.from_address(word: Str) -> Request {
  if word == word_for_ticked { :ticked_topics } else { :subject(word) }
}

fn Request.in_address(self) -> Text {
  match self {
    :subject(id) => id
    :ticked_topics => word_for_ticked
  }
}

// The last two are in the address, so that they can be linked to. `topic` is a `Request`, under the
// name that links have for it. `ticks` has the ids of the ticked topics, with commas between them.
view CoverageScreen(
  id: Text,
  edit topic: Text = "",
  edit ticks: Text = "",
) at "/papers/{id}" in PaperLayout {
  live paper = await Server.papers.get(id)
  live topics = @paper.exam.plan.topics
  live standings = coverage.standings(@paper.exam)
  live topic_rows = @standings.filter(it => not it.subject.is_group)
  live group_rows = @standings.filter(it => it.subject.is_group)
  live worst = @standings.min_by(it => it.span.fewest - it.subject.target.minimum)
  live ticked =
    @paper.exam.plan.topics_among(@ticks.split(',').map(it => Text(it))).map(it => it.id)
  live request = Request.from_address(@topic)
  live is_trying = @request is :ticked_topics and @ticked.size >= 2
  live open = if @is_trying {
    none
  } else {
    @standings.first_where(it => @request == :subject(it.subject.id)) else @worst
  }

  fn ask_for(wanted: Request) { @topic = wanted.in_address() }

  fn show(wanted: Request) {
    ask_for(wanted)
    Window.scroll_into_view("dodge-heading")
  }

  fn tick(topic_id: Text, is_ticked: Bool) {
    var ids = @ticked.filter(it => it != topic_id)
    if is_ticked { ids.push(topic_id) }
    @ticks = ids.join(",")
    if ids.size >= 2 { ask_for(:ticked_topics) }
  }

  <title>"Coverage"</title>
  <header>
    <hgroup>
      <h1>"Coverage"</h1>
      <p>"The fewest and the most marks that a student could face on each topic."</p>
    </hgroup>
  </header>
  <ApprovalBanner paper={@paper}/>
  <div class="with-aside coverage">
    <div class="stack">
      if @standings.is_empty() {
        <NoTopics/>
      } else {
        <div class="chart">
          <TopicRows
            standings={@topic_rows}
            open_id={@open?.subject.id}
            ticked={@ticked}
            on.choose={show(:subject(value))}
            on.tick={tick(value.0, value.1)}
          />
          if @topics.size >= 2 {
            <Ticks count={@ticked.size} on.show={show(:ticked_topics)} on.clear={@ticks = ""}/>
          }
          if not @group_rows.is_empty() {
            <GroupRows
              standings={@group_rows}
              topics={@topics}
              open_id={@open?.subject.id}
              on.choose={show(:subject(value))}
            />
          }
        </div>
        <Legend/>
      }
    </div>
    if @is_trying {
      <aside><TrialPanel paper={@paper} topic_ids={@ticked}/></aside>
    } else if @open is some(open) {
      // Using the panel holds its subject open, even if another then becomes the worst.
      <aside on.focusin={ask_for(:subject(open.subject.id))}>
        <DodgePanel paper={@paper} standing={open} key={open.subject.id}/>
      </aside>
    } else {
      <FirstSteps id={id}/>
    }
    <div class="stack">
      if @open is some(open) and open.shortfall() > 0 and not @paper.exam.plan.sections.is_empty() {
        <RemedyList paper={@paper} subject={open.subject} key={open.subject.id}/>
      }
      if @paper.is_leader { <NewTopicForm id={id}/> }
      if @paper.is_leader and @topics.size >= 2 {
        <NewGroupForm
          id={id}
          topics={@topics}
          ticked={@ticked}
          on.add={
            @ticks = ""
            ask_for(:subject(value))
          }
        />
      }
    </div>
  </div>
}

view TopicRows(
  standings: [Standing],
  open_id: Text?,
  ticked: [Text],
  on.choose: Text,
  on.tick: (Text, Bool),
) {
  live scale = span_bar.scale_for(standings)

  <div class="line captions" aria-hidden="true">
    <span>"Topic"</span>
    <span class="bar"><Axis scale={@scale}/></span>
    <span class="figure">"Fewest"</span>
    <span class="figure">"Most"</span>
  </div>
  for index, standing in standings key standing.subject.id {
    topic = standing.subject
    <label class="tick">
      <input
        type="checkbox"
        aria-label="Tick {topic.target.name}"
        checked={ticked.has(topic.id)}
        on.change={on.tick((topic.id, checked))}
      />
    </label>
    <ChartRow
      index={index}
      standing={standing}
      scale={@scale}
      is_open={topic.id == open_id}
      on.choose={on.choose(topic.id)}
    />
  }
}

// These have an axis of their own, since a large group would squeeze the topics' bars.
view GroupRows(standings: [Standing], topics: [Topic], open_id: Text?, on.choose: Text) {
  live scale = span_bar.scale_for(standings)

  <div class="line captions groups">
    <h2>"Groups"</h2>
    <span class="bar"><Axis scale={@scale}/></span>
  </div>
  for index, standing in standings key standing.subject.id {
    group = standing.subject
    <ChartRow
      index={index}
      standing={standing}
      scale={@scale}
      is_open={group.id == open_id}
      on.choose={on.choose(group.id)}
    >
      <span class="named"><TopicNames ids={group.topic_ids} topics={topics}/></span>
    </ChartRow>
  }
}

// The children go on a line below its figures.
view ChartRow(
  index: Int,
  standing: Standing,
  scale: Int,
  is_open: Bool,
  on.choose,
  children: view(),
) {
  <button class="plain line" aria-pressed={is_open} on.click={on.choose()}>
    <span class="label">
      <SubjectName index={index} subject={standing.subject}/>
      <small class="muted">"Minimum {standing.subject.target.minimum}"</small>
    </span>
    <span class="bar"><SpanBar standing={standing} scale={scale}/></span>
    <strong class="figure fewest" class.danger={standing.shortfall() > 0}>
      "{standing.span.fewest}"
    </strong>
    <span class="figure most">"{standing.span.most}"</span>
    <span class="outcome"><Verdict standing={standing}/></span>
    children()
  </button>
}

view Ticks(count: Int, on.show, on.clear) {
  <p class="row ticks">
    if count < 2 {
      <span class="muted">"Tick two or more topics to try them together."</span>
    } else {
      <button class="small" on.click={on.show()}>"Show these {count} together"</button>
      <button class="ghost small" on.click={on.clear()}>"Untick all"</button>
    }
  </p>
}

view NoTopics() {
  <div class="empty">
    <Icon name={icons.tags}/>
    <h2>"No topics yet"</h2>
    <p>"The leader lists the topics, with the minimum marks that every student should face."</p>
  </div>
}

view FirstSteps(id: Text) {
  <aside class="card stack">
    <h2>"How a paper comes together"</h2>
    <ol class="steps">
      <li>"The leader lists the topics here."</li>
      <li>"They invite the " <a href="/papers/{id}/team">"other lecturers"</a> "."</li>
      <li>
        "Everyone "
        <a href="/papers/{id}/questions">"writes questions"</a>
        ", and divides their marks among the topics."
      </li>
      <li>
        "The leader "
        <a href="/papers/{id}/sections">"arranges them"</a>
        ", and approves the paper once nothing falls short."
      </li>
    </ol>
  </aside>
}
