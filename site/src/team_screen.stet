// Who works on a paper, and who has been invited to.
import avatar { Avatar }
import calls
import router
import widgets/dialog
import widgets/relative_time { RelativeTime }
import ../../share/direction { isolated }
import ../../src/papers
import ../../src/team { Colleague, Invitee }
import ./layout { Field, Isolated }
import ./paper_layout { PaperLayout }

view TeamScreen(id: Text) at "/papers/{id}/team" in PaperLayout {
  live paper = await Server.papers.get(id)
  live people = await Server.team.get(id)
  live is_stranded = await Server.team.is_stranded(id)

  <title>"Team"</title>
  <header>
    <hgroup>
      <h1>"Team"</h1>
      <p>"Only these people can read the paper. Each edits their own questions."</p>
    </hgroup>
    if not @paper.is_leader {
      <button on.click={await leave(id)}>"Leave this paper"</button>
    } else if @people.colleagues.size == 1 {
      <DeleteButton id={id} revision={@paper.revision}/>
    }
  </header>
  if @is_stranded {
    <TakeoverOffer id={id} leader={@paper.leader} invitation_count={@people.invitees.size}/>
  }
  <ul class="list colleagues">
    for colleague in @people.colleagues {
      <ColleagueRow
        id={id}
        colleague={colleague}
        invitation_count={@people.invitees.size}
        may_manage={@paper.is_leader}
      />
    }
  </ul>
  if not @people.invitees.is_empty() {
    <section>
      <h2>"Invited"</h2>
      <ul class="list invitees">
        for invitee in @people.invitees {
          <InviteeRow id={id} invitee={invitee} may_manage={@paper.is_leader}/>
        }
      </ul>
    </section>
  }
  if @paper.is_leader { <InviteForm id={id}/> }
}

fn leave(id: Text) {
  detail = "Your questions stay, and you can no longer read or edit them."
  if await dialog.confirm(
    "Leave this paper?",
    detail: detail,
    accept: "Leave",
    is_destructive: true,
  ) {
    await Server.team.leave(id)
    router.push("/")
  }
}

view DeleteButton(id: Text, revision: Int) {
  live decision = calls.deciding_on(revision)

  fn delete() {
    detail = "Its questions, comments and history go too. This can't be undone."
    if await dialog.confirm(
      "Delete this paper?",
      detail: detail,
      accept: "Delete",
      is_destructive: true,
    ) {
      await Server.papers.delete(id, @decision.seen)
      router.replace("/")
    }
  }

  <button class="ghost" on.click={await delete()}>"Delete this paper"</button>
}

view TakeoverOffer(id: Text, leader: Text, invitation_count: Int) {
  fn take_over() {
    detail = "{isolated(leader)} stays on as a lecturer, and any approval is cleared.{withdrawal_warning(invitation_count)}"
    if await dialog.confirm(
      "Take over from {isolated(leader)}?",
      detail: detail,
      accept: "Take over",
    ) {
      await Server.team.take_over(id)
    }
  }

  <div class="alert warning stranded">
    <p>
      <Isolated name={leader}/>
      "'s account is disabled, so nobody can arrange or approve this paper."
    </p>
    <button on.click={await take_over()}>"Take over as leader"</button>
  </div>
}

// What a change of leader does to the invitations, to add to its confirmation.
fn withdrawal_warning(invitation_count: Int) -> Text {
  if invitation_count == 0 { return "" }
  " {invitation_count.with_noun("open invitation", "open invitations")} will be withdrawn."
}

view ColleagueRow(id: Text, colleague: Colleague, invitation_count: Int, may_manage: Bool) {
  fn hand_over() {
    detail = "You stay on as a lecturer, and any approval is cleared.{withdrawal_warning(invitation_count)}"
    if await dialog.confirm(
      "Make {isolated(colleague.name)} the leader?",
      detail: detail,
      accept: "Hand over",
    ) {
      await Server.team.hand_over(id, colleague.id)
    }
  }

  fn remove() {
    detail = "Their questions stay, and nobody can edit those."
    if await dialog.confirm(
      "Remove {isolated(colleague.name)}?",
      detail: detail,
      accept: "Remove",
      is_destructive: true,
    ) {
      await Server.team.remove(id, colleague.id)
    }
  }

  <li>
    <Avatar name={colleague.name}/>
    <div><strong><Isolated name={colleague.name}/></strong><small>{colleague.email}</small></div>
    if colleague.is_leader {
      <span class="badge primary">"Course leader"</span>
    } else if may_manage {
      <button
        class="ghost small"
        aria-label="Make {colleague.name} the leader"
        on.click={await hand_over()}
      >
        "Make leader"
      </button>
      <button class="ghost small" aria-label="Remove {colleague.name}" on.click={await remove()}>
        "Remove"
      </button>
    }
  </li>
}

view InviteeRow(id: Text, invitee: Invitee, may_manage: Bool) {
  <li>
    <div>
      <strong>{invitee.email}</strong>
      <small>"Invited " <RelativeTime at={invitee.invited_at} is_past={true}/></small>
    </div>
    if may_manage {
      <button
        class="ghost small"
        aria-label="Withdraw {invitee.email}"
        on.click={await Server.team.withdraw(id, invitee.email)}
      >
        "Withdraw"
      </button>
    }
  </li>
}

view InviteForm(id: Text) {
  <form
    class="card short-form"
    on.submit={
      await Server.team.invite(id, form)
      form.reset()
    }
  >
    <h2>"Invite a lecturer"</h2>
    <Field label="Their email" name="address" type="email" required autocomplete="off"/>
    <small class="muted">
      "They'll find the invitation when they join or sign in with this address. No email is sent, so let them know."
    </small>
    <button class="primary">"Invite"</button>
  </form>
}
