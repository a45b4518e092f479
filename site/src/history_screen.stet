// What has been done to a paper, newest first.
import avatar { Avatar }
import widgets/relative_time { RelativeTime }
import ../../src/history { Entry }
import ./layout { Isolated }
import ./paper_layout { PaperLayout }

view HistoryScreen(id: Text, before: Text? = none) at "/papers/{id}/history" in PaperLayout {
  live page = await Server.history.list(id, before)

  <title>"History"</title>
  <header>
    <hgroup><h1>"History"</h1><p>"Every change to this paper, and who made it."</p></hgroup>
  </header>
  <ul class="list history">
    for entry in @page.entries { <EntryRow entry={entry}/> }
  </ul>
  <nav class="row" aria-label="Pages">
    if before is not none { <a href="/papers/{id}/history">"Newest"</a> }
    if @page.next is some(next) {
      <a href="/papers/{id}/history?before={next}" class="end">"Older"</a>
    }
  </nav>
}

view EntryRow(entry: Entry) {
  <li>
    <Avatar name={entry.person}/>
    <div>
      <p><strong><Isolated name={entry.person}/></strong> " {entry.summary}"</p>
      <small><RelativeTime at={entry.at} is_past={true}/></small>
    </div>
    if entry.cleared_approval { <span class="badge warning">"Cleared the approval"</span> }
  </li>
}
