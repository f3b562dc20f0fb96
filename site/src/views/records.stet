import widgets/tabs
import ./layout { Layout }
import ./reservations { Reservations }

table Ledger   | label: Str {
  reservations | "Reservations"
}

view Records(edit show: Ledger = :reservations) at "/records" in Layout {
  <title>"Records · Stop Companion"</title>
  <h1>"Records"</h1>
  <tabs.Tabs
    id="ledgers"
    aria-label="Kind of record"
    items={Ledger.all}
    selected={@show}
    on.select={@show = value}
  >
    view label(ledger) { {ledger.label} }
  </tabs.Tabs>
  <tabs.Panel id="ledgers">
    match @show {
      :reservations => <Reservations/>
    }
  </tabs.Panel>
}
