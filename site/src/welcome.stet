// What a visitor sees.
import ../../share/coverage { Span, Standing }
import ../../share/plan { Marks, Name, Subject, Target }
import ./sign_in { SignInForm }
import ./span_bar { Legend, SpanBar, Verdict }

fn example(name: Name, minimum: Marks, fewest: Int, most: Int) -> Standing {
  Standing {
    subject: Subject {
      id: name,
      target: Target { name, minimum },
      topic_ids: [name],
      is_group: false,
    },
    span: Span { fewest, most },
  }
}

const examples: List<Standing> = [
  example("Mechanics", minimum: 20, fewest: 28, most: 54),
  example("Waves", minimum: 15, fewest: 18, most: 40),
  example("Heat", minimum: 15, fewest: 4, most: 46),
]

pub view Welcome() {
  <main class="welcome">
    <div class="stack">
      <h1>"The topics students can skip"</h1>
      <p class="pitch">
        "“Answer any two of five” can let a student avoid a third of your course. Write the exam together, and see the fewest marks that anyone could face on each topic."
      </p>
      <div class="stack" role="group" aria-label="An example">
        for standing in examples key standing.subject.id {
          <div class="example">
            {standing.subject.target.name} <SpanBar standing={standing} scale={60}/> <Verdict
              standing={standing}
            />
          </div>
        }
        <Legend/>
      </div>
    </div>
    <SignInForm/>
  </main>
}
