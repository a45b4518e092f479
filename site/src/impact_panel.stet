// A small version of the chart, to keep an eye on while a paper is being changed.
import ../../share/coverage
import ../../share/exam { Exam }
import ./marks { SubjectName }
import ./span_bar { SpanBar }

// `proposed` is `saved` with a change that hasn't been saved yet.
pub view ImpactPanel(saved: Exam, proposed: Exam, children: view()) {
  live before = coverage.standings(saved)
  live after = coverage.standings(proposed)
  live scale = span_bar.scale_for(@after)

  <aside class="card stack sticky impact">
    <div>
      <h2>"Fewest marks a student faces"</h2>
      <small class="muted">
        if @after.is_empty() { "The paper has no topics yet." } else { children() }
      </small>
    </div>
    for index, standing in @after key standing.subject.id {
      fewest = standing.span.fewest
      <div class="topic">
        <p>
          <SubjectName index={index} subject={standing.subject}/>
          if standing.shortfall() > 0 {
            <span class="badge danger">"{standing.shortfall()} short"</span>
          }
          <strong class="fewest" class.danger={standing.shortfall() > 0}>
            if @before.get(index) is some(was) and was.span.fewest != fewest {
              <span class="muted">"{was.span.fewest} → "</span>
            }
            "{fewest}"
          </strong>
        </p>
        <SpanBar standing={standing} scale={@scale}/>
      </div>
    }
  </aside>
}
