import widgets/tabs
import ./copies { Copies }
import ./layout { Layout }
import ./readers { Readers }
import ./reservations { Reservations }

table Ledger   | label: Str {
  reservations | "Reservations"
  books        | "Books"
  readers      | "Readers"
}

view Records(edit show: Ledger = :reservations) at "/records" in Layout {
  <title>"Records · Stop Companion"</title>
  <h1>"Records"</h1>
  <tabs.Tabs
    id="ledgers"
    aria-label="Kind of record"
    items={Ledger.all}
    selected={@show}
    on.select={@show = value}
  >
    view label(ledger) { {ledger.label} }
  </tabs.Tabs>
  <tabs.Panel id="ledgers">
    match @show {
      :reservations => <Reservations/>
      :books => <Copies/>
      :readers => <Readers/>
    }
  </tabs.Panel>
}
