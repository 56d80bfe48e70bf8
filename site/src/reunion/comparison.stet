// A table of how each cousin's loaf came out, and of what went into it.
import fields
import extra/data_table
import ../recipe { Part }
import ../tasting { Aspect, taste }
import ../turn { Turn }
import ../words { capitalized }

data Row { title: Text, mateo: Text, wren: Text, theo: Text, hana: Text }
Row is fields.Fields

// Whether this is an ingredient or a method that only one cousin used.
fn Row.is_odd_one_out(self, text: Str) -> Bool {
  Part.all.any(part => part.title == @title)
    and [@mateo, @wren, @theo, @hana].count(cell => cell == text) == 1
}

fn row(title: Str, guests: [Turn], describe: fn(Turn) -> Text) -> Row {
  [mateo, wren, theo, hana] = guests.map(describe) else panic("four cousins come to the reunion")
  Row { title, mateo, wren, theo, hana }
}

fn rows(guests: [Turn]) -> List<Row> {
  tasted = Aspect.all.map(
    aspect => row(aspect.title, guests, guest => copy taste(guest.recipe()).words(aspect))
  )
  tasted + Part.all.map(
    part => row(part.title, guests, guest => capitalized(guest.recipe().get(part).label))
  )
}

pub view Comparison(guests: [Turn]) {
  live columns = [data_table.column("title", "Loaf", sortable: false, cell_class: "row-title")]
    + guests.map(guest => data_table.column(guest.cook.name, guest.cook.called, sortable: false))
  live table = data_table.table(rows(guests), it => it.title, @columns)

  <div class="panel">
    <data_table.Table table={@table} label="The four loaves" class="comparison">
      view cell(it, field) {
        text = @table.cell_text(it, field)
        if it.is_odd_one_out(text) { <mark>{text}</mark> } else { {text} }
      }
    </data_table.Table>
  </div>
}
