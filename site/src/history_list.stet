// What has been done to a telescope, or with a ring, newest first.
import locale
import ../../share/telescope_records { Event }
import ../../src/history { RingLine }

pub view HistoryList(events: List<Event>) {
  <ol class="history">
    for i, entry in events key i { <HistoryLine entry={entry}/> }
  </ol>
}

pub view RingHistoryList(lines: List<RingLine>) {
  <ol class="history">
    for i, line in lines key i {
      <HistoryLine entry={line.event}>
        " · "
        <a href="/telescopes/{line.telescope_id}">"{line.nameplate.name}, {line.nameplate.pier}"</a>
      </HistoryLine>
    }
  </ol>
}

// Its children follow the time.
view HistoryLine(entry: Event, children: view()) {
  <li class="deed-{entry.deed.name}">
    <p>"{entry.person} {entry.deed.verb} " <strong>{entry.tags}</strong> " ({entry.length} mm)"</p>
    <small class="muted">{locale.date_time(entry.at)} children()</small>
    if not entry.note.is_blank() { <blockquote>{entry.note}</blockquote> }
  </li>
}
