// Works out from a document's own dates whether it writes the day or the month first.
import ./dates
import ./numeric_dates
import ./prose { Prose }
import ./web_addresses
import ./written_dates { Order }

// What a document's own dates say about their order. `shown` is the order, if some date can only be
// read one way and none says otherwise. `example` is a date that could be either of two days.
pub data Evidence { shown: Order?, example: Text? }

pub fn evidence(prose: Prose) -> Evidence {
  var orders = List<Order>(), example: Text? = none
  sites = web_addresses.find(prose)
  for date in dates.find(prose, :day_first, sites: sites).filter(date => date.depends_on_order()) {
    if sites.any(site => site.contains(date.span)) { continue }
    clue = numeric_dates.clue(prose, date) else continue
    match clue {
      :only_reads(order) => orders.push_unique(order)
      :two_days => if example is none { example = "{prose.at(date.span)}" }
    }
  }

  Evidence { shown: if orders.size == 1 { orders[0] } else { none }, example }
}
