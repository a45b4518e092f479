// A question, as its author writes it.
import codec
import json { Json }
import sha256
import ./plan { Marks, Name, Topic }

pub type Wording = Text where it.char_count() <= 5_000, "Keep the question to 5,000 characters."

// The marks that a question gives to one topic.
pub data Share { key topic_id: Text, marks: Marks }

// A question has no total of its own, so its marks can't fail to add up.
pub data Content { title: Name, wording: Wording = "", shares: List<Share> }

pub Share is Json
pub Content is Json

// `author` is their name.
pub data Question { key id: Text, author: Text, content: Content }

// It changes with any part of the question, so it can say what was read without keeping the words.
pub fn Content.fingerprint(self) -> Text { codec.hex(sha256.sha256(json.encode(self))) }

pub fn Content.marks(self) -> Int { @shares.sum(share => Int(share.marks)) }

pub fn Content.marks_on(self, topic_id: Str) -> Int {
  claim result == @shares.filter(share => share.topic_id == topic_id).sum(share => Int(share.marks))
  claim every share in @shares { share.topic_id != topic_id or share.marks <= result }

  @shares.sum(share => if share.topic_id == topic_id { Int(share.marks) } else { 0 })
}

// What it gives to these topics together.
pub fn Content.marks_across(self, topic_ids: [Text]) -> Int {
  claim result == @shares.filter(it => topic_ids.has(it.topic_id)).sum(it => Int(it.marks))

  @shares.sum(share => if topic_ids.has(share.topic_id) { Int(share.marks) } else { 0 })
}

// That's the sum of what it gives to each of them.
pub proof fn marks_add_up(content: Content, topic_ids: [Text]) {
  require topic_ids.all_distinct(id => id)
  claim content.marks_across(topic_ids) == topic_ids.sum(id => content.marks_on(id))

  if topic_ids.size > 0 { marks_add_up(content, topic_ids[..topic_ids.size - 1]) }
}

// Whether each share gives some marks to one of these topics, as those of a saved question do.
pub spec fn Content.fits(self, topics: [Topic]) -> Bool {
  every share in @shares {
    share.marks > 0 and any topic in topics { topic.id == share.topic_id }
  }
}

// The same content with exactly one share for each of these topics, in their order.
pub fn Content.spread_over(self, topics: [Topic]) -> Content {
  shares = topics.map(topic => {
    @shares.first_where(share => share.topic_id == topic.id)
      else Share { topic_id: topic.id, marks: 0 }
  })

  Content { ..self, shares }
}
