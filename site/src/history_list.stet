// What has happened between a lab and its partners.
import icons { Icon }
import widgets/relative_time { RelativeTime }
import ../../src/history { EntryPage }
import ../../src/rows { EventKind }

pub view History(page: EntryPage, is_first_page: Bool) {
  <section class="history">
    <h2>"History"</h2>
    if page.entries.is_empty() { <p class="muted">"Nothing has happened yet."</p> }
    <ul class="list">
      for entry in page.entries {
        <li>
          <KindIcon kind={entry.kind}/>
          <div>
            <p>{entry.summary}</p>
            if not entry.note.is_blank() { <blockquote>{entry.note}</blockquote> }
            <small>"{entry.person} · " <RelativeTime at={entry.at} is_past={true}/></small>
          </div>
        </li>
      }
    </ul>
    <nav class="row">
      if not is_first_page { <a href="/requests">"Newest"</a> }
      if page.next is some(next) { <a href="/requests?before={next}" class="end">"Older"</a> }
    </nav>
  </section>
}

view KindIcon(kind: EventKind) {
  match kind {
    :asked => <Icon name={icons.send}/>
    :accepted | :accepted_in_part(_) => <Icon name={icons.handshake} class="success"/>
    :withdrawn => <Icon name={icons.undo_2}/>
    :reduced => <Icon name={icons.trending_down} class="danger"/>
    :declined | :ended => <Icon name={icons.circle_x} class="danger"/>
  }
}
