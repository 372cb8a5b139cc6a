// Works out the values that a split leaves to the relay.
import ./values { Code, Goods, Money, Quantity, Remark, Value }

// One part of a split, as it was sent. Its value is none if that was `*`.
pub data Portion { code: Code, quantity: Quantity, value: Value?, description: Remark }

// Returns each portion's goods, for a job that's worth `whole`.
pub fn fill_in_values(whole: Value, portions: [Portion]) -> List<Goods> {
  // Written values that come to too much leave nothing to share. It's Line.divide that refuses
  // them, so that the limits come first, as for any split.
  written = portions.sum(portion => portion.written_cents())
  left = Money.units(max(whole.units - written, 0))

  // Rounding each share by itself could lose or invent a cent. These always add up, and they're the
  // nearest cents whenever those do. A split with no `*` has no shares.
  shares = left.split_by_weights(portions.map(portion => portion.weight())) else []
  List.filled_by(portions.size, at => {
    Portion { code, quantity, value, description } = portions[at]
    Goods { code, quantity, value: value else Value(shares[at]), description }
  })
}

fn Portion.written_cents(self) -> Int { @value?.units else 0 }

fn Portion.weight(self) -> Int {
  if @value is none { @quantity.units } else { 0 }
}
