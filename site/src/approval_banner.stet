// Whether a paper is approved, and if it isn't, what stands in the way.
import calls
import icons { Icon }
import widgets/dialog
import widgets/relative_time { RelativeTime }
import ../../share/direction { quoted }
import ../../share/readiness
import ../../src/approval
import ../../src/papers { OpenPaper, Status }
import ../../src/readings
import ./layout { Isolated }

pub view ApprovalBanner(paper: OpenPaper) {
  live obstacles = readiness.obstacles(paper.exam)
  live is_approved = paper.status is :approved(_)
  live decision = calls.deciding_on(paper.revision)

  fn approve() {
    seen = @decision.seen  // It's taken first, so that a later edit can't slip in unnamed.
    unread = await Server.readings.unread(paper.id)
    if not unread.is_empty() {
      titles = unread.map(it => quoted(it.title)).join(", ")
      detail = "You haven't read the latest version of {titles}."
      if not await dialog.confirm("Approve without reading?", detail: detail, accept: "Approve") {
        return
      }
    }

    await Server.approval.give(paper.id, seen, unread.map(it => it.id))
  }

  <div class="approval" class.approved={@is_approved} class.blocked={not @obstacles.is_empty()}>
    <Icon name={if @is_approved { icons.badge_check } else { icons.stamp }}/>
    <div role="status">
      if paper.status is :approved(at) {
        <strong>"Approved by " <Isolated name={paper.leader}/></strong>
        <p>"That was " <RelativeTime at={at} is_past={true}/> ". Any edit will clear it."</p>
      } else if @obstacles.is_empty() {
        <strong>"Ready for approval"</strong>
        subjects = if paper.exam.plan.groups.is_empty() { "topic" } else { "topic and group" }
        <p>"However a student chooses, they face the minimum on every {subjects}."</p>
      } else {
        <strong>"Not ready for approval"</strong>
        <p>{@obstacles.join(" ")}</p>
      }
      for part in paper.exam.parts() if readiness.is_uneven(part) {
        <p>"{part.label}'s questions aren't all worth the same."</p>
      }
      if paper.status is :cleared(person, at) {
        <p>
          <a href="/papers/{paper.id}/history">"An edit by " <Isolated name={person}/></a>
          " cleared the approval " <RelativeTime at={at} is_past={true}/> "."
        </p>
      }
    </div>
    if paper.is_leader and @is_approved {
      <button on.click={await Server.approval.withdraw(paper.id, @decision.seen)}>
        "Withdraw approval"
      </button>
    } else if paper.is_leader {
      <button class="primary" disabled={not @obstacles.is_empty()} on.click={await approve()}>
        "Approve the paper"
      </button>
    }
  </div>
}

pub view StatusBadge(status: Status) {
  match status {
    :draft => <span class="badge">"Draft"</span>
    :approved(_) => <span class="badge success">"Approved"</span>
    :cleared(_, _) => <span class="badge warning">"Edited since approval"</span>
  }
}
