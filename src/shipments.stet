// The oysters that went to customers, and which of them have to be recalled.
import ./restriction { Restriction }

// `restriction` is the one that it left with.
pub data Shipment {
  line: Size,
  time: Moment,
  lot: Text,
  customer: Text,
  amount: Text?,
  restriction: Restriction,
}

pub fn Shipment.is_to_recall(self) -> Bool { @restriction is not :cleared }

// Given shipments in the order that they left, returns those to recall. Each customer's are
// together and still in that order, and customers are in the order of their first.
pub fn to_recall(shipments: [Shipment]) -> List<Shipment> {
  // It has each one that was held or barred, once, and no other.
  claim is_permutation(result, shipments.filter(it => it.restriction is :held(_) | :barred))

  var found = shipments.filter(shipment => shipment.is_to_recall()), first_at = Map<Text, Int>()
  for at, shipment in found { _ = first_at.get_or_insert(shipment.customer, at) }
  found.sort_by(shipment => first_at[shipment.customer])
  found
}
