import extra/data_table { column }
import widgets/tabs
import ./book_rows
import ./controls
import ./lead_rows
import ./log_row { when_column, worded_column }
import ./log_table { LogTable }
import ./session

table Book | label: Str      | empty: Str {
  saved    | "Saved sales"   | "None yet. Find an empty bin and refill it, and they'll appear here."
  lost     | "Lost sales"    | "Every plumber has been served."
  leads    | "Leads"         | "No plumber has walked away while the records showed enough."
  orders   | "Orders"        | "Nothing has been ordered."
  counts   | "Count log"     | "No bin has been counted yet."
  calls    | "Every plumber" | "Nobody has called yet."
}

const saved_columns = [
  when_column("When"),
  column("plumber", "Plumber"),
  column("list", "The whole sale", sortable: false, cell_class: "wrap"),
  column("lacking", "The twin lacked", filter: true, cell_class: "wrap"),
  column("thanks", "Mostly thanks to", sortable: false),
  worded_column("worth", "Worth"),
]

const lost_columns = [
  when_column("When"),
  column("plumber", "Plumber"),
  column("essentials", "Essentials", sortable: false, cell_class: "wrap"),
  column("lacking", "What was missing"),
  worded_column("worth", "Whole list"),
]

const lead_columns = [
  when_column("When"),
  column("plumber", "Plumber"),
  column("essentials", "Essentials", sortable: false, cell_class: "wrap"),
  column("state", "State", filter: true),
  column("detail", "Details", sortable: false, cell_class: "wrap"),
]

const order_columns = [
  when_column("Placed"),
  column("fitting", "Fitting"),
  column("source", "From", filter: true),
  column("recorded", "On record"),
  column("on_order", "Already on order"),
  column("reorder_point", "Reorder point"),
  column("quantity", "Ordered", sortable: false),
  column("status", "Status", sortable: false),
]

const count_columns = [
  when_column("When"),
  column("fitting", "Fitting"),
  column("recorded", "Record said"),
  column("found", "Found"),
  worded_column("change", "Correction"),
]

const call_columns = [
  when_column("When"),
  column("plumber", "Plumber"),
  column("outcome", "Outcome", filter: true),
  worded_column("paid", "Paid"),
]

pub view Books() {
  var book = Book.saved

  <section id="books" class="panel" aria-label="The books">
    <tabs.Tabs
      id="book"
      aria-label="Books"
      items={Book.all}
      selected={@book}
      on.select={@book = value}
    >
      view label(choice) { {choice.label} }
    </tabs.Tabs>
    <tabs.Panel id="book" class="stack">
      match @book {
        :saved => <LogTable
          rows={book_rows.saved(session.season)}
          columns={saved_columns}
          label={@book.label}
          empty={@book.empty}
        />
        :lost => <LogTable
          rows={book_rows.lost(session.season, controls.shows_shelves)}
          columns={lost_columns}
          label={@book.label}
          empty={@book.empty}
        />
        :leads => <LogTable
          rows={lead_rows.all(session.season)}
          columns={lead_columns}
          label={@book.label}
          empty={@book.empty}
        />
        :orders => <LogTable
          rows={book_rows.orders(session.season)}
          columns={order_columns}
          label={@book.label}
          empty={@book.empty}
        />
        :counts => <LogTable
          rows={book_rows.counts(session.season)}
          columns={count_columns}
          label={@book.label}
          empty={@book.empty}
        />
        :calls => <LogTable
          rows={book_rows.calls(session.season)}
          columns={call_columns}
          label={@book.label}
          empty={@book.empty}
        />
      }
    </tabs.Panel>
  </section>
}
