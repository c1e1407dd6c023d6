// The morning's books as a table, for anyone who wants to check the sums.
import fields
import extra/data_table { column }
import ./night { Night }
import ./record { shop_count }
import ./words { capitalized }

data Row { shop: Int, name: Text, fell: Int, received: Int, entered: Int, thrown: Int, left: Int }
Row is fields.Fields

fn rows(night: Night) -> List<Row> {
  List.filled_by(shop_count, shop => {
    account = night.morning.accounts[shop]
    Row {
      shop,
      name: capitalized(night.street[shop].name),
      fell: night.record.falls.count(roof => roof == shop),
      received: night.record.throws.filter(throw => throw.to == shop).sum(throw => throw.size),
      entered: account.entered,
      thrown: account.thrown,
      left: account.pile.size,
    }
  })
}

pub view Appendix(night: Night) {
  live columns = [
    column("name", "Shop"),
    column("fell", "From the quilt"),
    column("received", "From neighbours"),
    column("entered", "In the ledger"),
    column("thrown", "Thrown off"),
    column("left", "Left on the roof"),
  ]
  live ledgers = data_table.table(rows(night), row => row.name, @columns, default_sort: "-thrown")

  <section class="appendix">
    <p class="kicker">"Appendix"</p>
    <h2 class="section-title">"Check our sums"</h2>
    <p class="balance">
      "The ledgers come to " <strong>{night.morning.official_total().with_commas()}</strong>
      ". Take away the " <strong>{night.morning.recounts().with_commas()}</strong>
      " that were thrown off one roof and counted again on another, and you have the "
      <strong>{night.morning.real_total().with_commas()}</strong>
      " that lay on the roofs in the morning."
    </p>
    <data_table.Table table={@ledgers} label="The ledgers">
      view cell(row, field) {
        match field {
          "name" => <b class="neon-{row.shop}">{row.name}</b>
          else => "{@ledgers.cell_text(row, field)}"
        }
      }
    </data_table.Table>
  </section>
}
