// What the team has said about a question.
import avatar { Avatar }
import widgets/relative_time { RelativeTime }
import ../../src/comments { Comment }
import ./layout { Isolated }

pub view CommentThread(id: Text, question_id: Text, thread: [Comment]) {
  <div class="comments">
    <h2>"Comments"</h2>
    <ul class="list">
      for comment in thread {
        <li>
          <Avatar name={comment.author}/>
          <div>
            <span>
              <strong><Isolated name={comment.author}/></strong> " "
              <RelativeTime at={comment.at} is_past={true} class="muted"/>
            </span>
            <p class="comment-text">{comment.text}</p>
          </div>
        </li>
      }
    </ul>
    <form
      on.submit={
        await Server.comments.add(id, question_id, form)
        form.reset()
      }
    >
      <div>
        <textarea
          name="text"
          aria-label="Your comment"
          placeholder="Suggest a change, or reply"
          required
        ></textarea>
      </div>
      <button>"Comment"</button>
    </form>
  </div>
}
