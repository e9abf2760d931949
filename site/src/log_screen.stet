// The log, in full and as the last few lines on the board.
import locale
import extra/data_table { DataTable, Query }
import ../../src/history { Line }
import ./layout { Shell }

view LogScreen(
  edit search: Text = "",
  edit page: Int = 1,
  edit page_size: Int = 25,
) at "/log" in Shell {
  live query = Query { search: @search, page: @page, page_size: @page_size }
  live found =
    await Server.history.search(Query { search: @search, page: @page, page_size: @page_size })
  live columns = [
    data_table.column("at", "When", sortable: false, width: 200),
    data_table.column("crew", "Crew", sortable: false, width: 160),
    data_table.column("what", "What happened", sortable: false),
    data_table.column("author", "By", sortable: false, width: 200),
  ]
  live table = data_table.table(
    @found.rows,
    line => line.id,
    @columns,
    @query,
    server_total: @found.total,
    is_loading: @found.query != @query,
    on.query: (@search, @page, @page_size) = (value.search, value.page, value.page_size),
  )

  <title>"Log"</title>
  <header>
    <hgroup>
      <h1>"Log"</h1>
      <p>"Every report and request, newest first. Each is kept for a week."</p>
    </hgroup>
  </header>
  <DataTable table={@table} label="Log" empty="No crew has reported yet.">
    view cell(line, field) {
      match field {
        "at" => <time class="muted">{locale.date_time(line.at)}</time>
        "crew" => <strong>{line.crew}</strong>
        "what" => <span class.warning={line.is_cut_short}>{line.what}</span>
        else => "{line.author}"
      }
    }
  </DataTable>
}

pub view LatestLines(lines: [Line]) {
  var now = Clock.now()

  task keep_time {
    loop {
      await sleep(10s)
      @now = Clock.now()
    }
  }

  if lines.is_empty() { return }
  <section class="group" aria-label="Latest">
    <h2>"Latest"</h2>
    <ul class="latest">
      for line in lines {
        <li>
          <time class="muted">{when(line.at, @now)}</time>
          <span class.warning={line.is_cut_short}>"{line.crew} {line.what}"</span>
        </li>
      }
    </ul>
  </section>
}

fn when(at: Moment, now: Moment) -> Text {
  is_today = locale.local_date(at) == locale.local_date(now)
  if is_today { locale.moment_time(at) } else { locale.date_time(at) }
}
