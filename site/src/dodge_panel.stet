// The choice of questions that dodges one topic best, and how its marks add up.
import icons { Icon }
import ../../share/coverage { Standing }
import ../../share/exam { Part }
import ../../src/papers { OpenPaper }
import ./marks { marks_text }
import ./topic_forms { TopicButtons }

pub view DodgePanel(paper: OpenPaper, standing: Standing) {
  live topic = standing.topic

  <div class="card stack dodge">
    <div class="row title">
      <h2 id="dodge-heading">"Dodging {@topic.target.name}"</h2>
      if paper.is_leader { <TopicButtons id={paper.id} topic={@topic}/> }
    </div>
    <p class="summary">{summary(standing)}</p>
    for part in paper.exam.parts() {
      <PartChoice id={paper.id} part={part} topic_id={@topic.id}/>
    }
    <p class="sum">"Fewest marks" <strong>"{standing.span.fewest}"</strong></p>
    <a href="/papers/{paper.id}/preview?dodge={@topic.id}">"Try this choice on the paper"</a>
  </div>
}

fn summary(standing: Standing) -> Text {
  (span, minimum) = (standing.span, standing.topic.target.minimum)
  outcome = if span.most == 0 {
    "No question on the paper has marks on this topic."
  } else if span.fewest == 0 {
    "A student who answers the ticked questions skips it altogether."
  } else {
    "A student who answers the ticked questions faces {marks_text(span.fewest)} on it, of a possible {span.most}."
  }

  if standing.shortfall() == 0 { return outcome }
  "{outcome} That's {standing.shortfall()} short of the minimum of {minimum}."
}

view PartChoice(id: Text, part: Part, topic_id: Str) {
  live picks = coverage.best_picks(part, [topic_id], :dodge)

  <div>
    <h3>{part.label} <small class="muted">{part.instruction()}</small></h3>
    <ul>
      for index, question in part.questions {
        is_picked = @picks.get(index) == true
        <li class.picked={is_picked}>
          <Icon name={if is_picked { icons.square_check } else { icons.square }}/>
          <span class="sr-only">
            if is_picked { "Answer" } else { "Skip" }
          </span>
          <a href="/papers/{id}/questions/{question.id}">
            "{part.first_number + index}. {question.content.title}"
          </a>
          <span class="number">"{question.content.marks_on(topic_id)}"</span>
        </li>
      }
    </ul>
  </div>
}
