import email { Email }
import json { Json }
import test_tabs { css }
import server/scenarios { TestClient, anonymous, as_user, checkpoint, wait }
import ../share/question { Content, Share }
import ./account { earlier_account, joined, mailed_code, signed_in }
import ./helpers { address_of, new_lecturer, new_paper, new_topic }
import ./main { look_alike, play, play_from_earlier_data }
import ./papers
import ./people
import ./physics
import ./questions
import ./team

with scenarios

test "nobody joins or is invited by staff at an address outside ASCII, and nothing is mailed" {
  play(() => {
    (admin, since) = (signed_in("admin"), checkpoint())
    for address in [look_alike, "josé@example.com", "m@münchen.de"] {
      expect anonymous().send(Server.account.join("ann", address, "a-password", none)) fails e
        and e.kind is :invalid
      expect admin.send(Server.people.invite("ann", address, :member)) fails e
        and e.kind is :invalid
    }

    wait(1m)
    expect since.outgoing_calls("MAIL").is_empty() and admin.send(Server.people.list()).size == 1
  })
}

test "an accented domain can join in its ASCII spelling, and be invited to a paper there" {
  play(() => {
    (paper, address, since) = (physics.arranged(), "m@xn--mnchen-3ya.de", checkpoint())
    anonymous().send(Server.account.join("m", address, "a-password", none))
    code = mailed_code("m", since, domain: "xn--mnchen-3ya.de")
    joining = Server.account.join("m", address, "a-password", code)
    newcomer = as_user("m").with_login(anonymous().post_call(joining))
    paper.ann.send(Server.team.invite(paper.id, Email.read(address) else never))
    newcomer.send(Server.team.accept(paper.id))
    expect newcomer.send(Server.team.get(paper.id)).colleagues.last()?.email == address
  })
}

type Place = start | before_at | in_domain | end

test "joining and staff accept just the addresses that a leader can invite" (
  place: Place,
  odd: Char,
) {
  play(() => {
    (ann, admin) = (joined("ann"), signed_in("admin"))
    paper = new_paper(ann)
    for character in [odd, 'B', '+', '_', '.', ' ', '[', 'é', '\u{212a}'] {
      address = match place {
        :start => "{character}bo@example.com"
        :before_at => "bo{character}@example.com"
        :in_domain => "bo@ex{character}mple.com"
        :end => "bo@example.com{character}"
      }

      // The page couldn't make this call, since its type would refuse the address first.
      inviting = json.encode(Inviting { paper_id: paper, address })
      could_invite = ann.post("/_calls/team/invite", inviting).status() == 200
      joining = anonymous().post_call(Server.account.join("bo", address, "a-password", none))
      by_staff = admin.post_call(Server.people.invite("bo", address, :member))
      expect (joining.status() == 200, by_staff.status() == 200) == (could_invite, could_invite)
    }
  })
}

data Inviting { paper_id: Text, address: Text }

Inviting is Json

fn student() -> TestClient {
  earlier_account(look_alike, mail_domain: "xn--exmple-4nf.com")
}

fn only_paper(leader: TestClient) -> Text { leader.send(Server.papers.list())[0].id }

test "an account that already has a look-alike address works, and is shown with its code"
    with test_tabs {
  play_from_earlier_data(() => {
    for leader in [student(), earlier_account("ann@example.com")] {
      leader.send(Server.team.invite(only_paper(leader), address_of("bo")))
    }

    expect joined("bo").open_tab("/").texts(css(".offer p")) == [
      "ann@ex[U+0430]mple.com (ann) leads Physics, May. You're invited to write for it.",
      "ann@example.com (ann) leads Physics, May. You're invited to write for it.",
    ]

    office = signed_in("admin").open_tab("/people")
    expect office.has_text(css("li"), "ann (ann@ex[U+0430]mple.com)")
      and office.has_text(css("li"), "ann (ann@example.com)")
  })
}

test "a look-alike address is spelled out to its team, and when a question is passed on"
    with test_tabs {
  play_from_earlier_data(() => {
    leader = student()
    id = only_paper(leader)
    bo = new_lecturer(leader, id, "bo")
    shares: List<Share> = [Share { topic_id: new_topic(leader, id, "Heat", 0), marks: 20 }]
    engines = bo.send(Server.questions.add(id, Content { title: "Engines", shares }))
    tab = bo.open_tab("/papers/{id}/team")
    expect tab.texts(css(".colleagues small")) == ["ann@ex[U+0430]mple.com", "bo@example.com"]
    tab.visit("/papers/{id}/questions/{engines}")
    tab.click("Pass on")
    expect tab.texts(css("dialog label")) == ["ann (ann@ex[U+0430]mple.com)"]
  })
}

test shown {
  "Ann+1@example.com"  => "Ann+1@example.com"
  "josé@example.com"   => "jos[U+00E9]@example.com"
  "e\u{301}@𝑥.example" => "e[U+0301]@[U+1D465].example"
}
