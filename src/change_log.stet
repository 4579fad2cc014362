// Reading the log.
import server/backend { User }
import ../share/names { plain }
import ./log_entry { Change }
import ./state { State }

const page_size = 50

pub data LogLine { key position: Int, at: Moment, who: Text, change: Change }

// `entries` has the newest first, and `number` counts from 1.
pub data LogPage { entries: List<LogLine>, number: Size, page_count: Size }

export query page(user: User, db: State, number: Int) -> LogPage {
  viewer = db.viewer(user)
  size = db.log_size(viewer)
  page_count = max(1, size.ceil_div(page_size))
  shown = number.clamp(1, page_count)
  end = size - (shown - 1) * page_size
  entries = List.filled_by(min(end, page_size), back => {
    position = end - 1 - back
    entry = db.log_entry(viewer, position)
    LogLine { position, at: entry.at, who: plain(entry.actor.name), change: entry.change.shown() }
  })

  LogPage { entries, number: shown, page_count }
}
