// The oysters that went to customers, and which of them have to be recalled.
import ./restriction { Restriction }

// `restriction` is the one that it left with.
pub data Shipment {
  time: Moment,
  lot: Text,
  customer: Text,
  amount: Text?,
  restriction: Restriction,
}

pub fn Shipment.is_to_recall(self) -> Bool { @restriction is not :cleared }
