// Small drawings of topics and marks. A topic has the same color on every screen.
import ../../share/direction { isolated }
import ../../share/plan { Subject, Topic }
import ../../share/question { Content }
import ./layout { Isolated }

pub fn marks_text(marks: Int) -> Text { marks.with_noun("mark", "marks") }

// Stet's look has this many colors for charts, and marks.css has a class `topic-N` for each.
const color_count = 8

// `index` is the topic's position in its plan. The colors repeat if there are more topics.
fn color_number(index: Int) -> Int { index % color_count }

// `index` is the topic's position in its plan.
pub view TopicName(index: Int, name: Str) {
  <span class="topic-name topic-{color_number(index)}"><Isolated name={name}/></span>
}

// `index` matters only for a topic, since a group has no color of its own.
pub view SubjectName(index: Int, subject: Subject) {
  if subject.is_group {
    <span class="topic-name group"><Isolated name={subject.target.name}/></span>
  } else {
    <TopicName index={index} name={subject.target.name}/>
  }
}

// The names of some of a plan's topics.
pub view TopicNames(ids: [Text], topics: [Topic]) {
  <span class="shares members">
    for index, topic in topics if ids.has(topic.id) {
      <TopicName index={index} name={topic.target.name}/>
    }
  </span>
}

// How a question's marks are divided, in words.
pub view Shares(content: Content, topics: [Topic]) {
  <span class="shares">
    for index, topic in topics {
      marks = content.marks_on(topic.id)
      if marks > 0 {
        // A screen may have 8,000 of these, so each is a single element.
        <span class="topic-name topic-{color_number(index)}">
          "{isolated(topic.target.name)} {marks}"
        </span>
      }
    }
  </span>
}

// The same, as a bar with a piece for each topic.
pub view SplitBar(content: Content, topics: [Topic]) {
  <span class="split-bar" aria-hidden="true">
    for index, topic in topics {
      marks = content.marks_on(topic.id)
      if marks > 0 {
        <span class="topic-{color_number(index)}" style.flex-grow="{marks}"></span>
      }
    }
  </span>
}
