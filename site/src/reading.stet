// Tells the server what someone has read, so that Approve can name the rest. src/has_read.stet says
// what counts as read.
import tab
import widgets/toasts
import ../../share/question { Question }
import ../../src/papers { OpenPaper }
import ../../src/readings { Shown }

// A screen draws this if it shows each question's title, wording and division of marks. They count
// as read as they are when it's first visible. A change that comes in later doesn't, since the
// person may have scrolled past it.
pub view NoteReading(paper: OpenPaper, questions: [Question]) {
  task note_once_visible {
    await until tab.visible and not Server.session_ended  // The layout hides the screen then.
    await note(paper, questions)
  }
}

fn note(paper: OpenPaper, questions: [Question]) {
  shown = questions
    .filter(it => not paper.read_by_writing_ids.has(it.id))
    .map(it => Shown { id: it.id, fingerprint: it.content.fingerprint() })
  if shown.is_empty() { return }

  // The page's own notice would speak of a lost change, and they haven't made one.
  await Server.readings.note(paper.id, shown) catch _ {
    toasts.show("We couldn't record that you've read this. Open it again later.", kind: :warning)
  }
}
