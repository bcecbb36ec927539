// Replays the dealer's records against the closures. Nothing is kept from one run to the next, so
// a closure that's entered late has the same effect as one that was entered on the day.
part replay_terms, replay_proofs, replay_harms

import ./closures { ByBed }
import ./conflict { Conflict }
import ./history { History }
import ./narrator { Narrator }
import ./records_file { Record, is_in_order }
import ./restriction { Hours, Restriction, at_least }
import ./shipments { Shipment }
import ./stock {
  Event, Stock, has_no_repeats, is_used_up, is_where_it_was_put, has_honest_clock,
  has_running_clock, is_released, remaining, is_possible, obeys_rules, obeys_closures,
  is_as_strict_as_its_sources, is_no_stricter_than_its_sources, mixes_into, brought_back,
  is_joined_by_return, remembers,
}

// The record on this line contradicts the ones before it.
pub data Contradiction { line: Size, conflict: Conflict }

// The stock after the last record, the shipments in the order that they left, and what each record
// meant for each lot.
pub data Outcome { stock: Stock, shipments: List<Shipment>, history: History }

pub fn run(records: [Record], closures: ByBed) -> Outcome {
  proved require is_in_order(records)

  // The records are accepted if each could have followed those before it, and otherwise the first
  // one that couldn't is named.
  claim succeeds == is_consistent(records)
  claim if fails Contradiction(found) { is_first_contradiction(records, found.line) }

  // The stock has every lot that's in the records and no other, each where they left it.
  claim if succeeds { has_places(result.stock, records) }

  // Each lot has the strictest of the restrictions that it still carries from a closed bed, and is
  // cleared if it carries none.
  claim if succeeds { has_every_restriction(result.stock, records, closures) }
  claim if succeeds { has_no_other_restriction(result.stock, records, closures) }

  // Each shipment is there once, with the restriction that it had when it left.
  claim if succeeds { has_shipments(result.shipments, records, closures) }

  var stock = Stock(), shipments = List<Shipment>(), narrator = Narrator()
  for at, record in records {
    invariant at == records.size or stock.has_nothing_after(records[at].time)
    invariant is_consistent(records[..at])

    // The stock agrees with the records so far.
    invariant has_places(stock, records[..at]),
      has_clocks(stock, records[..at], closures),
      has_returnables(stock, records[..at], closures),
      has_every_restriction(stock, records[..at], closures),
      has_no_other_restriction(stock, records[..at], closures)

    invariant has_shipments(shipments, records[..at], closures)

    spec was = stock
    proof possible_agrees(was, records[..at], closures, record.event)
    narrator.before(stock, record)
    stock.apply(record.event, record.line, record.time, closures) catch conflict {
      fail Contradiction { line: record.line, conflict }
    }

    proof agreement_follows(was, stock, records[..at + 1], records[..at], record, closures)
    proof returnables_follow(was, stock, records[..at + 1], records[..at], record, closures)
    narrator.after(stock, record, closures)

    if record.event is :ship(lot, _, customer, amount) {
      restriction = stock.shipping_restriction(lot, record.time)
        else panic("the rest of a shipment's lot is still in stock")
      shipment = Shipment {
        line: record.line,
        time: record.time,
        lot,
        customer,
        amount,
        restriction,
      }

      proof shipment_agrees(was, records[..at], record, closures, shipment)
      shipments.push(shipment)
    }
  }

  Outcome { stock, shipments, history: narrator.into_history() }
}
