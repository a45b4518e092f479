import test_tabs { css }
import server/scenarios
import ./account { joined }
import ./helpers { history_of, new_lecturer, new_paper, new_topic }
import ./main { play }

with scenarios

test "the leader adds a topic, changes its minimum and removes it" with test_tabs {
  play(() => {
    ann = joined("ann")
    paper = new_paper(ann)
    tab = ann.open_tab("/papers/{paper}")
    tab.type("New topic", "Heat")
    tab.type("Its minimum", "2.5")
    tab.click("Add topic")
    expect tab.count(css(".topic-name")) == 0 and tab.has_text(css("form"), "whole number")
    tab.type("Its minimum", "10")
    tab.click("Add topic")
    expect tab.texts(css(".topic-name")) == ["Heat"] and tab.value("New topic") == ""

    tab.type("New topic", " HEAT ")
    tab.click("Add topic")
    expect tab.is_visible("There's already a topic with that name.")

    tab.click("Edit Heat")
    tab.type("Minimum marks", "12")
    tab.click("Save")
    expect history_of(ann, paper)[0].summary == "changed the minimum for Heat from 10 to 12"

    tab.click("Remove Heat")
    tab.click("Remove")
    expect tab.is_visible("No topics yet")
  })
}

test "a lecturer isn't offered the topics' buttons, and the server refuses them" with test_tabs {
  play(() => {
    ann = joined("ann")
    paper = new_paper(ann)
    (bo, id) = (new_lecturer(ann, paper, "bo"), new_topic(ann, paper, "Heat", 10))
    expect bo.open_tab("/papers/{paper}").count(css("main button:not(.line)")) == 0

    target = Target { name: "Heat", minimum: 10 }
    lowered = Edit.of(target, Target { ..target, minimum: 0 })
    expect new_topic(bo, paper, "Waves", 0) fails e and e.kind is :forbidden
    expect bo.send(Server.topics.update(paper, id, lowered)) fails e and e.kind is :forbidden
    expect bo.send(Server.topics.remove(paper, Seen.of(Topic { id, target }))) fails e
      and e.kind is :forbidden
  })
}

test "a screen that's out of date can't overwrite or remove a topic" {
  play(() => {
    ann = joined("ann")
    paper = new_paper(ann)
    (id, stale) = (new_topic(ann, paper, "Heat", 10), Target { name: "Heat", minimum: 5 })
    expect ann.send(Server.topics.update(paper, id, Edit.of(stale, Target {
      ..stale,
      name: "Warmth",
    }))) fails e and e.code == "changed_elsewhere"

    expect ann.send(Server.topics.remove(paper, Seen.of(Topic { id, target: stale }))) fails e
      and e.code == "changed_elsewhere"
  })
}
