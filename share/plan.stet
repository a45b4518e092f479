// The part of a paper that its leader decides. A form shows the message that follows each `where`.
import json { Json }

pub type Name = Text
  where not it.is_blank() and it.char_count() <= 80, "Enter a name of up to 80 characters."

pub type SectionTitle = Text where it.char_count() <= 80, "Keep the title to 80 characters."

pub type Instructions = Text
  where it.char_count() <= 1_000, "Keep the instructions to 1,000 characters."

pub type Marks = Int where 0 <= it <= 1_000, "Enter a whole number from 0 to 1,000."
pub type Required = Int where 1 <= it <= max_questions, "Enter a whole number from 1 to 200."

// These keep a paper small enough to send whole, and to work through again at each keystroke.
pub const max_questions = 200
pub const max_topics = 40
pub const max_groups = 20
pub const max_sections = 26

// What's printed at the top of the paper.
pub data Heading { course: Name, sitting: Name, instructions: Instructions = "" }

// A topic's or a group's name, and the marks on it that the leader wants every student to face.
pub data Target { name: Name, minimum: Marks }
pub data Topic { key id: Text, target: Target }

// Topics on which the leader wants every student to face a minimum in all.
pub data Grouping { name: Name, minimum: Marks, topic_ids: List<Text> }
pub data Group { key id: Text, grouping: Grouping }

// Anything that has a minimum, which is a topic or a group.
pub data Subject { key id: Text, target: Target, topic_ids: List<Text>, is_group: Bool }

// A section's title, which may be blank, and how many of its questions a student has to answer.
pub data Rubric { title: SectionTitle = "", required: Required }
pub data Section { key id: Text, rubric: Rubric, question_ids: List<Text> = [] }

pub data Plan {
  heading: Heading,
  topics: List<Topic> = [],
  groups: List<Group> = [],
  sections: List<Section> = [],
}

// A plan is saved as it is, and the whole team sees all of it. No mutation accepts one.
pub Plan is Json

pub fn Plan.has_topic(self, id: Str) -> Bool {
  // The rules and the code both call this, so only this claim would notice a mistake in it.
  claim result == any topic in @topics { topic.id == id }

  @topics.any(topic => topic.id == id)
}

fn Topic.subject(self) -> Subject {
  Subject { id: @id, target: @target, topic_ids: [@id], is_group: false }
}

fn Group.subject(self) -> Subject {
  Subject { id: @id, target: @grouping.target(), topic_ids: @grouping.topic_ids, is_group: true }
}

pub fn Grouping.target(self) -> Target { Target { name: @name, minimum: @minimum } }

// Whether it has at least two different topics, and all of them are among these.
pub fn Grouping.fits(self, topics: [Topic]) -> Bool {
  // The rules and the code both call this, so only this claim would notice a mistake in it.
  claim result
    == ((any one in @topic_ids {
      any other in @topic_ids { one != other }
    })
      and every id in @topic_ids {
        any topic in topics { topic.id == id }
      })

  @topic_ids.any(id => id != @topic_ids[0]) and @topic_ids.all(id => topics.any(it => it.id == id))
}

// The topics and then the groups, each in the leader's order.
pub fn Plan.subjects(self) -> List<Subject> {
  claim result.size == @topics.size + @groups.size
  claim every i, topic in @topics {
    it = result[i]
    it.id == topic.id
      and it.target == topic.target
      and it.topic_ids == [topic.id]
      and not it.is_group
  }

  claim every i, group in @groups {
    (it, saved) = (result[@topics.size + i], group.grouping)
    it.id == group.id
      and it.target.name == saved.name
      and it.target.minimum == saved.minimum
      and it.topic_ids == saved.topic_ids
      and it.is_group
  }

  @topics.map(it => it.subject()) + @groups.map(it => it.subject())
}

// Those of the plan's topics that are listed, each once and in the leader's order.
pub fn Plan.topics_among(self, ids: [Text]) -> List<Topic> { @topics.filter(it => ids.has(it.id)) }

pub fn Plan.other_topic_ids(self, topic_ids: [Text]) -> List<Text> {
  claim every id: Text { result.has(id) == (@has_topic(id) and not topic_ids.has(id)) }

  @topics.map(topic => topic.id).filter(id => not topic_ids.has(id))
}

pub spec fn Plan.times_placed(self, question_id: Str) -> Int {
  @sections.sum(section => section.question_ids.count(id => id == question_id))
}

pub fn Plan.placed_ids(self) -> List<Text> {
  claim every id: Text { result.count(it => it == id) == @times_placed(id) }

  @sections.flat_map(section => section.question_ids)
}

pub fn Plan.has_placed(self, question_id: Str) -> Bool {
  claim result == (@times_placed(question_id) > 0)

  @sections.any(section => section.question_ids.has(question_id))
}

pub fn Plan.move_section(edit self, from: Int, to: Int) {
  require 0 <= from < @sections.size and 0 <= to < @sections.size
  claim @heading == old @heading and @topics == old @topics and @groups == old @groups
  claim every id: Text { @times_placed(id) == (old self).times_placed(id) }

  moved = @sections.remove(from)
  @sections.insert(to, moved)
  prove is_permutation(@sections, old @sections)
}

// Moves a question into a section, or makes it spare if that's none. It goes just ahead of the
// question `before`, or last if the section doesn't have that one.
pub fn Plan.place(edit self, question_id: Str, section_id: Text?, before: Text? = none) {
  claim @heading == old @heading and @topics == old @topics and @groups == old @groups
  claim @sections.size == old @sections.size
  claim every i, section in @sections {
    section.without(question_id) == (old @sections)[i].without(question_id)
  }

  claim if (old @sections).find_where(it => it.id == section_id) is some(index) {
    @times_placed(question_id) == 1
      and is_ahead_of(@sections[index].question_ids, question_id, before)
  } else {
    @times_placed(question_id) == 0
  }

  // No other question is lost or repeated.
  claim every id: Text {
    id == question_id or @times_placed(id) == (old self).times_placed(id)
  }

  target = @sections.find_where(it => it.id == section_id)
  for edit section in @sections { section.question_ids.retain(id => id != question_id) }
  prove every section in @sections { section.question_ids.count(id => id == question_id) == 0 }
  prove @times_placed(question_id) == 0

  index = target else return
  edit ids = @sections[index].question_ids
  ids.insert(ids.find_where(id => id == before) else ids.size, question_id)
}

// All of the section but that question.
spec fn Section.without(self, question_id: Str) -> (Text, Rubric, [Text]) {
  (@id, @rubric, @question_ids.filter(id => id != question_id))
}

// Whether the question is just ahead of `before`, or last if no other question has that id.
spec fn is_ahead_of(ids: [Text], question_id: Str, before: Text?) -> Bool {
  next = ids.find_where(id => id == before and id != question_id) else ids.size
  next > 0 and ids[next - 1] == question_id
}

// The plan once a question has become spare, and its replacement, if any, has taken its place.
pub fn Plan.with_swap(self, out_id: Str, replacement_id: Text?) -> Plan {
  claim result.heading == @heading and result.topics == @topics and result.groups == @groups
  claim result.sections.size == @sections.size
  claim every i, section in @sections {
    result.sections[i].id == section.id and result.sections[i].rubric == section.rubric
  }

  claim if @times_placed(out_id) <= 1 {
    every i, section in @sections {
      result.sections[i].question_ids == swapped(section.question_ids, out_id, replacement_id)
    }
  }

  claim every id: Text {
    result.times_placed(id) <= @times_placed(id) + if id == replacement_id { 1 } else { 0 }
  }

  var changed = copy self
  index = @sections.find_where(it => it.question_ids.has(out_id)) else return changed
  edit ids = changed.sections[index].question_ids
  position = ids.find(out_id) else never
  if replacement_id is some(id) { ids[position] = id } else { _ = ids.remove(position) }
  changed
}

pub spec fn swapped(ids: [Text], out_id: Str, replacement_id: Text?) -> [Text] {
  position = ids.find(out_id) else return ids
  if replacement_id is some(id) { ids.with_item_at(position, id) } else { ids.without(position) }
}
