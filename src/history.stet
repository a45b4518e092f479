// What has been done to a paper, and by whom.
import server/backend { Tx, User }
import server/private_rows { Private }
import ./access
import ./account
import ./state { Event, State }

pub data Entry { key id: Text, person: Text, at: Moment, summary: Text, cleared_approval: Bool }

// `next` is what to pass as `before` for the following page, if there is one.
pub data HistoryPage { entries: List<Entry>, next: Text? }

const page_size = 50

// Gives the newest entries first.
export query list(user: User, db: State, paper_id: Text, before: Text?) -> HistoryPage {
  viewer = access.viewer(db, user, paper_id)
  newest_first = db.events.all().under(paper_id).reversed()
  page = newest_first.page(before else "", page_size, (key, stored) => {
    event = viewer.open(stored)
    some(Entry {
      id: key.1,
      person: account.name_of(db, event.person_id),
      at: event.at,
      summary: event.summary,
      cleared_approval: event.cleared_approval,
    })
  })

  HistoryPage { entries: page.items, next: page.next }
}

// `summary` is shown after the person's name, as in "started the paper".
pub fn record(
  edit db: State,
  edit tx: Tx,
  paper_id: Str,
  summary: Str,
  cleared_approval: Bool = false,
) {
  event = Event { person_id: tx.user_id, at: tx.now, summary, cleared_approval }
  db.events.insert((paper_id, tx.new_id()), Private(paper_id, event))
}
