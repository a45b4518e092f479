// The frame around the screens of one paper.
import icons { Icon }
import router
import ../../src/account
import ../../src/papers
import ./approval_banner { StatusBadge }
import ./layout { AccountMenu, Brand, Layout }

pub view PaperLayout(id: Text, children: view()) at "/papers/{id}" in Layout {
  live name = await Server.account.my_name()
  live paper = await Server.papers.get(id)
  live heading = @paper.exam.plan.heading

  task live { await Server.follow_changes() }

  <div class="shell side">
    <header>
      <Brand/>
      <strong class="short-name narrow-only" dir="auto">{@heading.course}</strong>
      <p class="paper-name wide-only">
        <strong dir="auto">{@heading.course}</strong>
        <small class="muted" dir="auto">{@heading.sitting}</small>
        <span><StatusBadge status={@paper.status}/></span>
      </p>
      <nav aria-label="This paper">
        <a href="/papers/{id}" aria-current={current("")}>
          <Icon name={icons.chart_gantt}/>"Coverage"
        </a>
        <a href="/papers/{id}/questions" aria-current={current("questions")}>
          <Icon name={icons.file_pen_line}/>"Questions"
        </a>
        <a href="/papers/{id}/sections" aria-current={current("sections")}>
          <Icon name={icons.layout_list}/>"Sections"
        </a>
        <a href="/papers/{id}/preview" aria-current={current("preview")}>
          <Icon name={icons.scroll_text}/>"Preview"
        </a>
        <a href="/papers/{id}/team" aria-current={current("team")}>
          <Icon name={icons.users}/>"Team"
        </a>
        <a href="/papers/{id}/history" aria-current={current("history")}>
          <Icon name={icons.history}/>"History"
        </a>
      </nav>
      <AccountMenu name={@name}/>
    </header>
    <main class="flow">children()</main>
  </div>
}

fn current(screen: Str) -> Literal? {
  if (router.segments().get(2) else "") == screen { "page" } else { none }
}
