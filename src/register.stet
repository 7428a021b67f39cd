// The whole punch list as flat lines, for a table or a spreadsheet. It has no notes in it.
import csv
import fields
import time
import server/backend { Request, User }
import server/http
import server/sheets
import ../share/status { Status }
import ../share/wait_lists
import ./access { Caller }
import ./lineage
import ./people
import ./state { database, State }

// `cause` and `origin` are none for an original defect.
pub data Line {
  number: Int,
  title: Text,
  room: Text,
  contractor: Text,
  status: Status,
  due: time.Date?,
  cause: Int?,
  origin: Int?,
  waits_for: List<Int>,
}

pub Line is fields.Fields

// There's one line for each repair, which has its status and its waits, and says truly what it
// came from.
spec fn is_whole_list(db: State, listed: [Line]) -> Bool {
  listed.size == db.repairs.size()
    and (every number: Int {
      if db.repairs.row(number) is not none {
        any line in listed { line.number == number }
      }
    })
    and (every line in listed {
      db.repairs.row(line.number)?.status == line.status
        and db.repairs.row(line.number)?.waits_for == line.waits_for
        and lineage.is_descent_of(db, line.number, line.cause, line.origin)
    })
}

fn lines_for(db: State, caller: Caller) -> List<Line> {
  claim if lineage.is_traceable(db) { is_whole_list(db, result) }

  proof lineage.saved_origins_are_right(db)
  access.all_repairs(db, caller).map(((number, repair)) => Line {
    number,
    title: repair.work.title,
    room: access.room_of(db, caller, repair).name,
    contractor: people.name_tag(db, repair.work.contractor_id).name,
    status: repair.status,
    due: repair.work.due,
    cause: repair.cause?.repair,
    origin: repair.cause?.origin,
    waits_for: repair.waits_for,
  })
}

export query lines(user: User, db: State) -> List<Line> {
  claim succeeds and if lineage.is_traceable(db) { is_whole_list(db, result) }

  lines_for(db, access.viewer(user))
}

pub fn download(user: User, request: Request) -> http.Response {
  var sheet = csv.Writer.for_people(',', [:general, :words, :words, :words])
  sheet.write_row([
    "No.", "Repair", "Room", "Contractor", "Status", "Due", "Caused by", "Original defect",
    "Waits for",
  ])
  for line in database.read(request, db => lines_for(db, access.viewer(user))) {
    sheet.write_row(cells(line))
  }

  sheets.download("punch-list.csv", sheet)
}

fn cells(line: Line) -> List<Text> {
  [
    "{line.number}",
    line.title,
    line.room,
    line.contractor,
    line.status.label,
    line.due.map(day => "{day}") else "",
    line.cause.map(number => "{number}") else "",
    line.origin.map(number => "{number}") else "",
    wait_lists.as_cell(line.waits_for),
  ]
}
