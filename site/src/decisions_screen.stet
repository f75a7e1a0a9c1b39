// Everything that a team has decided, in all of its rounds.
import fields
import locale
import extra/data_table { DataTable }
import ../../src/decisions { LogEntry }
import ./team_layout { TeamLayout }
import ./wording
import ./wording { OutcomeBadge, VerdictBadges }

// An entry, with the words that the table searches, filters and sorts by.
data Row {
  id: Text,
  habit: Text,
  outcome: Text,
  note: Text,
  result: Text,
  uncertainty: Text,
  round: Text,
  at: Moment,
  entry: LogEntry,
}

Row is fields.Fields

view DecisionsScreen(team_id: Text) at "/teams/{team_id}/decisions" in TeamLayout {
  live log = await Server.decisions.log(team_id)
  live rows = @log.map(row_for)
  live columns = [
    data_table.column("habit", "Habit", cell_class: "wrap"),
    data_table.column("outcome", "Decision", filter: true, cell_class: "card-top"),
    data_table.column("note", "What happens next", sortable: false, cell_class: "wrap"),
    data_table.column("result", "Result", filter: true, also_shows: ["uncertainty"]),
    data_table.column("round", "Round"),
    data_table.column("at", "Decided"),
  ]
  live table = data_table.table(@rows, row => row.id, @columns, default_sort: "-at")

  if @log.is_empty() {
    <p class="empty">"What the team decides after each round will be collected here."</p>
  } else {
    <DataTable table={@table} label="Decisions">
      view cell(row, field) {
        match field {
          "habit" => <strong>{row.habit}</strong>
          "outcome" => <OutcomeBadge outcome={row.entry.decision.outcome}/>
          "result" => <VerdictBadges
            verdict={row.entry.verdict}
            is_uncertain={row.entry.is_uncertain}
          />
          "round" => <a href="/rounds/{row.entry.round_id}">{row.round}</a>
          "at" => "{locale.moment_date(row.at)}"
          else => "{@table.cell_text(row, field)}"
        }
      }
    </DataTable>
  }
}

fn row_for(entry: LogEntry) -> Row {
  Row {
    id: "{entry.round_id}/{entry.position}",
    habit: entry.habit.title,
    outcome: wording.outcome_label(entry.decision.outcome),
    note: entry.decision.note,
    result: wording.verdict_label(entry.verdict),
    uncertainty: if entry.is_uncertain { wording.uncertain_label } else { "" },
    round: entry.round_title,
    at: entry.at,
    entry,
  }
}
