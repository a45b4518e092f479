// Tells the server what someone has read, so that Approve can name the rest.
import widgets/toasts
import ../../share/question { Question }
import ../../src/papers { OpenPaper }
import ../../src/readings { Shown }

// A screen that shows questions in full calls this once, as it opens. A change that comes in later
// doesn't count as read, since they may have scrolled past it.
pub fn note(paper: OpenPaper, questions: [Question]) {
  shown = questions
    .filter(it => not paper.written_ids.has(it.id))
    .map(it => Shown { id: it.id, fingerprint: it.content.fingerprint() })
  if shown.is_empty() { return }

  // The page's own notice would speak of a lost change, and they haven't made one.
  await Server.readings.note(paper.id, shown) catch _ {
    toasts.show("We couldn't record that you've read this. Open it again later.", kind: :warning)
  }
}
