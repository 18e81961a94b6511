import fields
import extra/data_table { Column, column }
import widgets/tabs
import ./book_rows
import ./controls
import ./lead_rows
import ./log_row { Dated, when_column, worded_column }
import ./log_table { LogTable }
import ./session

table Book | label: Str      | columns: [Column] | empty: Str {
  saved    | "Saved sales"   | saved_columns     | "None yet. Find an empty bin and refill it, and they'll appear here."
  lost     | "Lost sales"    | lost_columns      | "Every plumber has been served."
  leads    | "Leads"         | lead_columns      | "No plumber has walked away while the records showed enough."
  orders   | "Orders"        | order_columns     | "Nothing has been ordered."
  counts   | "Count log"     | count_columns     | "No bin has been counted yet."
  calls    | "Every plumber" | call_columns      | "Nobody has called yet."
}

const saved_columns = [
  when_column("When"),
  column("plumber", "Plumber"),
  column("list", "The whole sale", sortable: false, cell_class: "wrap"),
  column("lacking", "The twin lacked", filter: true, cell_class: "wrap"),
  column("thanks", "Mostly thanks to", sortable: false),
  worded_column("worth", "Worth"),
]

const lost_columns = [
  when_column("When"),
  column("plumber", "Plumber"),
  column("essentials", "Essentials", sortable: false, cell_class: "wrap"),
  column("lacking", "What was missing"),
  worded_column("worth", "Whole list"),
]

const lead_columns = [
  when_column("When"),
  column("plumber", "Plumber"),
  column("essentials", "Essentials", sortable: false, cell_class: "wrap"),
  column("state", "State", filter: true),
  column("detail", "Details", sortable: false, cell_class: "wrap"),
]

const order_columns = [
  when_column("Placed"),
  column("fitting", "Fitting"),
  column("source", "From", filter: true),
  column("recorded", "On record"),
  column("on_order", "Already on order"),
  column("reorder_point", "Reorder point"),
  column("quantity", "Ordered", sortable: false),
  column("status", "Status", sortable: false),
]

const count_columns = [
  when_column("When"),
  column("fitting", "Fitting"),
  column("recorded", "Record said"),
  column("found", "Found"),
  worded_column("change", "Correction"),
]

const call_columns = [
  when_column("When"),
  column("plumber", "Plumber"),
  column("outcome", "Outcome", filter: true),
  worded_column("paid", "Paid"),
]

pub view Books() {
  var book = Book.saved

  <section id="books" class="panel" aria-label="The books">
    <tabs.Tabs
      id="book"
      aria-label="Books"
      items={Book.all}
      selected={@book}
      on.select={@book = value}
    >
      view label(choice) { {choice.label} }
    </tabs.Tabs>
    <tabs.Panel id="book" class="stack">
      // Each book's rows are of a type of their own, so each has its own arm.
      match @book {
        :saved => <BookTable book={:saved} rows={book_rows.saved(session.season)}/>
        :lost => <BookTable
          book={:lost}
          rows={book_rows.lost(session.season, controls.shows_shelves)}
        />
        :leads => <BookTable book={:leads} rows={lead_rows.all(session.season)}/>
        :orders => <BookTable book={:orders} rows={book_rows.orders(session.season)}/>
        :counts => <BookTable book={:counts} rows={book_rows.counts(session.season)}/>
        :calls => <BookTable book={:calls} rows={book_rows.calls(session.season)}/>
      }
    </tabs.Panel>
  </section>
}

view BookTable<T: Dated + fields.Fields + Owned + Copy>(book: Book, rows: List<T>) {
  <LogTable rows={rows} columns={book.columns} label={book.label} empty={book.empty}/>
}
