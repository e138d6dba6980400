// Every answer about a sample, so that a mistake can be found and removed.
import fields
import icons { Icon }
import extra/data_table
import widgets/dialog
import widgets/relative_time { RelativeTime }
import ../../share/money { Price }
import ../../src/answers { Answer }
import ../../src/samples { Sample }
import ./amounts { offer_text }

data AnswerRow {
  id: Text,
  price: Price?,
  offer: Text,
  reporter: Text,
  reported_at: Moment,
  may_remove: Bool,
}

AnswerRow is fields.Fields

fn AnswerRow.new(answer: Answer, sample: Sample) -> AnswerRow {
  Answer { id, offer, reporter, reported_at, may_remove } = answer
  AnswerRow {
    id,
    price: offer.price(),
    offer: offer_text(offer, sample.currency),
    reporter,
    reported_at,
    may_remove,
  }
}

pub view AnswersPanel(sample: Sample) {
  live listed = Server.answers.list(sample.id)
  live rows = @listed.map(all => all.map(answer => AnswerRow(answer, sample)))
  live columns = [
    data_table.column("price", "Would pay up to", width: 170, also_shows: ["offer"]),
    data_table.column("reporter", "Reported by", filter: true),
    data_table.column("reported_at", "When"),
    data_table.actions_column("Remove"),
  ]
  live table = data_table.table(@rows, row => row.id, @columns)

  <div style.max-width="48rem">
    <data_table.DataTable table={@table} label="Answers" empty="No answers yet">
      view cell(row, field) {
        match field {
          "price" => <span class="offer" class.muted={row.price is none}>{row.offer}</span>
          "reporter" => "{row.reporter}"
          "reported_at" => <RelativeTime at={row.reported_at} is_past={true}/>
          else => if row.may_remove { <RemoveButton sample_id={sample.id} row={row}/> }
        }
      }
    </data_table.DataTable>
  </div>
}

view RemoveButton(sample_id: Str, row: AnswerRow) {
  <button
    class="ghost icon small"
    aria-label="Remove {row.offer} from {row.reporter}"
    on.click={
      detail = "That visitor will no longer be counted."
      if await dialog.confirm(
        "Remove “{row.offer}”?",
        detail: detail,
        accept: "Remove it",
        is_destructive: true,
      ) {
        await Server.answers.remove(sample_id, row.id)
      }
    }
  >
    <Icon name={icons.trash_2}/>
  </button>
}
