// A table of one day's reports, and who has read each.
import fields
import locale
import time { Date }
import extra/data_table { DataTable }
import ../../src/daily_reports { DailyReports, ParentStatus, ReportSummary }
import ../../src/rooms { Room }
import ./day_picker { DayHeader }
import ./layout { Shell }
import ./timeline { SeriousMarks }
import ./wording

data ReportRow {
  id: Text,
  name: Text,
  room: Text,
  hours: Text,
  entries: Int,
  exceptions: Int,
  at_home: Text,
  is_marked: Bool,
}

ReportRow is fields.Fields

// A child is listed under the room where they began that day.
fn report_row(report: ReportSummary, is_today: Bool, all_rooms: [Room]) -> ReportRow {
  room_id = report.hours.first()?.room_id else ""
  ReportRow {
    id: report.child_id,
    name: report.child_name,
    room: wording.room_name(all_rooms, room_id),
    hours: wording.hours_text(report.hours, is_today, room_id, all_rooms),
    entries: report.entry_count,
    exceptions: report.exception_count,
    at_home: if report.parents.any(parent => parent.status is :read) { "Read" } else { "Waiting" },
    is_marked: not report.unread_serious_kinds.is_empty(),
  }
}

// The table is left to sort only by the mark, since it numbers its headings if it sorts by two.
fn rows_by_name(day: DailyReports, all_rooms: [Room]) -> List<ReportRow> {
  var rows = day.reports.map(report => report_row(report, day.date == day.today, all_rooms))
  locale.sort_by(edit rows, row => row.name)
  rows
}

view DailyReportsScreen(edit date: Date? = none) at "/reports" in Shell {
  live day = await Server.daily_reports.get(@date)
  live all_rooms = await Server.rooms.list()

  <title>"Reports"</title>
  <main class="flow">
    <DayHeader title="Reports" date={@day.date} today={@day.today} on.pick={@date = value}/>
    <ReportTable day={@day} all_rooms={@all_rooms}/>
  </main>
}

view ReportTable(day: DailyReports, all_rooms: [Room]) {
  live rows = rows_by_name(day, all_rooms)
  live columns = [
    data_table.column("name", "Child"),
    data_table.column("room", "Room", filter: true),
    data_table.column("hours", "Hours", sortable: false, cell_class: "wrap"),
    data_table.column("entries", "Entries"),
    data_table.column("exceptions", "Exceptions"),
    data_table.column("at_home", "At home", filter: true, cell_class: "wrap"),
    data_table.column("is_marked", "Unread medicine or injury", hidden: true, searchable: false),
  ]
  live table = data_table.table(@rows, row => row.id, @columns, default_sort: "-is_marked")

  <DataTable table={@table} label="The day's reports" empty="Nobody was signed in on this day.">
    view cell(row, field) {
      report: read ReportSummary? = day.reports.first_where(it => it.child_id == row.id)
      match field {
        "name" => <span class="row">
          <a class="row-link" href="/reports/{row.id}?date={day.date}">{row.name}</a>
          <SeriousMarks kinds={report?.unread_serious_kinds else []}/>
        </span>
        "at_home" => <Parents parents={report?.parents else []}/>
        else => "{@table.cell_text(row, field)}"
      }
    }
  </DataTable>
}

view Parents(parents: [ParentStatus]) {
  <span class="row">
    if parents.is_empty() { <span class="muted">"No parent is linked"</span> }
    for parent in parents {
      match parent.status {
        :read => <span class="badge success">"{parent.name} has read it"</span>
        :changed => <span class="badge warning">"Changed since {parent.name} read it"</span>
        :unread => <span class="badge">"Waiting for {parent.name}"</span>
      }
    }
  </span>
}
