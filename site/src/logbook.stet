// A table of every answer so far.
import fields
import extra/data_table
import ./progress
import ./rules/jobs { Job }
import ./rules/log { Entry }
import ./rules/verdict { Grade }
import ./rules/units

data Row { number: Int, job: Text, answer: Text, truth: Text, grade: Grade, misled_by: Text }
Row is fields.Fields

fn row_of(number: Int, entry: Entry) -> Row {
  Row {
    number,
    job: entry.job.title,
    answer: units.amount(entry.job.quantity, entry.answer),
    truth: units.amount(entry.job.quantity, entry.truth),
    grade: entry.grade,
    misled_by: entry.misled_by.join(", "),
  }
}

pub view Logbook() {
  live rows = List.filled_by(progress.entries.size, i => row_of(i + 1, progress.entries[i]))
  live columns = [
    data_table.column("number", "No."),
    data_table.column("job", "Job"),
    data_table.column("answer", "You said", sortable: false),
    data_table.column("truth", "Really", sortable: false),
    data_table.column("grade", "Verdict"),
    data_table.column("misled_by", "Misleading settings", sortable: false),
  ]
  live table = data_table.table(@rows, row => "{row.number}", @columns, default_sort: "-number")

  if progress.is_unreadable {
    <p id="unread" class="alert warning">
      "The saved logbook couldn't be read, so this one starts empty."
    </p>
  } else if progress.unreadable_count > 0 {
    <p id="unread" class="alert warning">
      "{progress.unreadable_count.with_noun("saved entry", "saved entries")} couldn't be read."
    </p>
  }
  <p id="tally"><Tally/></p>
  <data_table.Table
    table={@table}
    label="Answers"
    empty="Each answer that you hand in will be noted here."
  >
    view cell(row, field) {
      if field == "grade" {
        <strong class="grade-{row.grade.name}">{row.grade.label}</strong>
      } else {
        "{@table.cell_text(row, field)}"
      }
    }
  </data_table.Table>
  if not @rows.is_empty() { <data_table.Footer table={@table}/> }
}

pub view Tally() {
  "{progress.jobs_done} of {Job.all.size} jobs trusted, "
  "{log.count_done_first_time(progress.entries)} at the first try."
}
