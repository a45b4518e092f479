// Comments on a question. Nobody can edit a colleague's, so this is how they ask for a change. A
// comment isn't part of the paper, and leaves its approval alone.
import server/backend { Tx, User }
import server/private_rows { Private }
import ../share/direction { quoted }
import ./access
import ./account
import ./history
import ./state { SavedComment, State }

pub type CommentText = Text
  where not it.is_blank() and it.char_count() <= 2_000, "Enter a comment of up to 2,000 characters."

pub data Comment { key id: Text, author: Text, at: Moment, text: Text }

export query list(user: User, db: State, paper_id: Text, question_id: Text) -> List<Comment> {
  viewer = access.viewer(db, user, paper_id)
  db.comments.all().under((paper_id, question_id)).to_list().map(((key, saved)) => {
    Comment {
      id: key.2,
      author: account.name_of(db, saved.author_id),
      at: saved.at,
      text: viewer.open(saved.text),
    }
  })
}

export mutation add(
  user: User,
  edit db: State,
  edit tx: Tx,
  paper_id: Text,
  question_id: Text,
  text: CommentText,
) {
  title = access.viewer(db, user, paper_id).title_of(db, question_id)
  saved = SavedComment { author_id: user.id, at: tx.now, text: Private<Text>(paper_id, text) }
  db.comments.insert((paper_id, question_id, tx.new_id()), saved)
  history.record(edit db, edit tx, paper_id, "commented on {quoted(title)}")
}
