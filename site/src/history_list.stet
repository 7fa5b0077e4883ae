// What has been done to a telescope, newest first.
import locale
import ../../share/telescope_records { Event }

pub view HistoryList(events: List<Event>) {
  <ol class="history">
    for i, entry in events key i {
      <li class="deed-{entry.deed.name}">
        <p>
          "{entry.person} {entry.deed.verb} " <strong>{entry.tags}</strong> " ({entry.length} mm)"
        </p>
        <small class="muted">{locale.date_time(entry.at)}</small>
        if not entry.note.is_blank() { <blockquote>{entry.note}</blockquote> }
      </li>
    }
  </ol>
}
