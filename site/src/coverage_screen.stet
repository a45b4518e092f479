// A paper's first screen, which shows how much of each topic a student could avoid.
import icons { Icon }
import ../../src/papers
import ./paper_layout { PaperLayout }
import ./topic_forms { NewTopicForm, TopicButtons }

view CoverageScreen(id: Text) at "/papers/{id}" in PaperLayout {
  live paper = await Server.papers.get(id)
  live topics = @paper.exam.plan.topics

  <title>"Coverage"</title>
  <header>
    <hgroup>
      <h1>"Coverage"</h1>
      <p>"The fewest and the most marks that a student could face on each topic."</p>
    </hgroup>
  </header>
  if @topics.is_empty() {
    <div class="empty">
      <Icon name={icons.tags}/>
      <h2>"No topics yet"</h2>
      <p>
        "The leader begins by listing the course's topics, each with the minimum marks that every student should face on it."
      </p>
    </div>
  }
  <ul class="list">
    for topic in @topics {
      <li>
        <div class="topic-name">{topic.target.name}</div>
        if @paper.is_leader { <TopicButtons id={id} topic={topic}/> }
      </li>
    }
  </ul>
  if @paper.is_leader { <NewTopicForm id={id}/> }
}
