// What the leader could do about a topic or a group that falls short.
import calls
import widgets/toasts
import ../../share/direction { quoted }
import ../../share/plan { Subject }
import ../../share/remedies { Remedy }
import ../../src/papers { OpenPaper }
import ../../src/sections
import ./layout { Isolated }

pub view RemedyList(paper: OpenPaper, subject: Subject) {
  live best = remedies.for_subject(paper.exam, subject.id).first_items(3).list()
  live decision = calls.deciding_on(paper.revision)

  fn apply(remedy: Remedy) {
    await Server.sections.swap(paper.id, @decision.seen, remedy.out.id, remedy.replacement?.id)
    toasts.show("{quoted(remedy.out.content.title)} is now spare.", kind: :success)
  }

  <div class="card remedies">
    <h2>"Ways to raise " <Isolated name={subject.target.name}/></h2>
    if @best.is_empty() {
      <p class="muted">
        (noun, pronoun) = if subject.is_group {
          ("its topics", "them")
        } else {
          ("the topic", "it")
        }
        "We found no swap that helps. Give {noun} more marks in the ticked questions, or set a question on {pronoun} that everyone answers."
      </p>
    }
    <ul class="list">
      for remedy in @best key (remedy.out.id, remedy.replacement?.id else "") {
        <li>
          <div>
            <span>{describe(remedy)}</span>
            <small>
              "Its fewest marks become {remedy.fewest}"
              if remedy.shortfall == 0 { ", and every minimum is met." } else { "." }
            </small>
          </div>
          if paper.is_leader {
            <button
              class="small"
              aria-label="Apply: {describe(remedy)}"
              on.click={await apply(remedy)}
            >
              "Apply"
            </button>
          }
        </li>
      }
    </ul>
  </div>
}

fn describe(remedy: Remedy) -> Text {
  spare = remedy.replacement else return "Take out {quoted(remedy.out.content.title)}"
  "Swap {quoted(remedy.out.content.title)} for {quoted(spare.content.title)}"
}
