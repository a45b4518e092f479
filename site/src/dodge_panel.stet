// The choice of questions that dodges one or more topics best, and how its marks add up.
import icons { Icon }
import ../../share/coverage { Span, Standing }
import ../../share/exam { Exam, Part }
import ../../share/readiness
import ../../src/papers { OpenPaper }
import ./group_forms { GroupButtons }
import ./layout { Isolated }
import ./marks { marks_text, TopicNames }
import ./topic_forms { TopicButtons }

pub view DodgePanel(paper: OpenPaper, standing: Standing) {
  live subject = standing.subject
  live topics = paper.exam.plan.topics
  live topic = @topics.first_where(it => it.id == @subject.id)
  live group = paper.exam.plan.groups.first_where(it => it.id == @subject.id)

  <div class="card stack dodge">
    <div class="row title">
      <h2 id="dodge-heading">"Dodging " <Isolated name={@subject.target.name}/></h2>
      if paper.is_leader and @topic is some(topic) { <TopicButtons id={paper.id} topic={topic}/> }
      if paper.is_leader and @group is some(group) {
        <GroupButtons id={paper.id} group={group} topics={@topics}/>
      }
    </div>
    if @subject.is_group { <TopicNames ids={@subject.topic_ids} topics={@topics}/> }
    <p class="summary">{summary(standing)}</p>
    if @subject.is_group {
      <Elsewhere paper={paper.exam} topic_ids={@subject.topic_ids}/>
    }
    <Choice paper={paper} topic_ids={@subject.topic_ids} fewest={standing.span.fewest}/>
    <a href="/papers/{paper.id}/preview?dodge={@subject.id}">"Try this choice on the paper"</a>
  </div>
}

// The same for topics that someone is trying together.
pub view TrialPanel(paper: OpenPaper, topic_ids: [Text]) {
  live span = coverage.span(paper.exam.parts(), topic_ids)

  <div class="card stack dodge">
    <h2 id="dodge-heading">"Dodging {topic_ids.size} topics together"</h2>
    <TopicNames ids={topic_ids} topics={paper.exam.plan.topics}/>
    <p class="summary">{outcome(@span, is_several: true)}</p>
    <Elsewhere paper={paper.exam} topic_ids={topic_ids}/>
    <Choice paper={paper} topic_ids={topic_ids} fewest={@span.fewest}/>
  </div>
}

fn summary(standing: Standing) -> Text {
  faced = outcome(standing.span, is_several: standing.subject.is_group)
  if standing.shortfall() == 0 { return faced }
  "{faced} That's {standing.shortfall()} short of the minimum of {standing.subject.target.minimum}."
}

fn outcome(span: Span, is_several: Bool) -> Text {
  noun = if is_several { "these topics" } else { "this topic" }
  if span.most == 0 {
    "No question on the paper has marks on {noun}."
  } else if span.fewest == 0 and is_several {
    "A student who answers the ticked questions skips {noun} altogether. Another could face {marks_text(span.most)} on {noun}."
  } else if span.fewest == 0 {
    "A student who answers the ticked questions skips {noun} altogether."
  } else {
    "A student who answers the ticked questions faces {marks_text(span.fewest)} on {noun}, of a possible {span.most}."
  }
}

view Elsewhere(paper: Exam, topic_ids: [Text]) {
  live most = coverage.most_elsewhere(paper, topic_ids)
  live is_uneven = paper.parts().any(readiness.is_uneven)

  <p class="elsewhere">
    "A student could earn up to " <strong>{marks_text(@most)}</strong> " on the other topics."
    if @is_uneven {
      " That may take another choice, since the questions differ in worth."
    }
  </p>
}

view Choice(paper: OpenPaper, topic_ids: [Text], fewest: Int) {
  for part in paper.exam.parts() {
    <PartChoice id={paper.id} part={part} topic_ids={topic_ids}/>
  }
  <p class="sum">"Fewest marks" <strong>"{fewest}"</strong></p>
}

view PartChoice(id: Text, part: Part, topic_ids: [Text]) {
  live picks = coverage.best_picks(part, topic_ids, :dodge)
  live marks = part.marks_across(topic_ids)

  <div>
    <h3>{part.label} <small class="muted">{part.instruction()}</small></h3>
    <ul>
      for index, question in part.questions {
        is_picked = @picks.get(index) == true
        <li class.picked={is_picked}>
          <Icon name={if is_picked { icons.square_check } else { icons.square }}/>
          <span class="sr-only">
            if is_picked { "Answer" } else { "Skip" }
          </span>
          <a href="/papers/{id}/questions/{question.id}">
            "{part.first_number + index}. " <Isolated name={question.content.title}/>
          </a>
          <span class="number">"{@marks[index]}"</span>
        </li>
      }
    </ul>
  </div>
}
