// Works out the values that a split leaves to the relay.
import ./values { Code, Goods, Money, Quantity, Remark, Value }

// One part of a split, as it was sent. Its value is none if that was `*`.
pub data Portion { code: Code, quantity: Quantity, value: Value?, description: Remark }

// Returns each portion's goods, for a job that's worth `whole`.
pub fn fill_in_values(whole: Value, portions: [Portion]) -> List<Goods> {
  claim result.size == portions.size
  claim every at, goods in result { is_filled_in(goods, whole, portions, at) }

  // Rounding never unbalances a split. With a `*`, only written values that come to too much do.
  claim if portions.any(portion => portion.value is none) {
    (result.sum(goods => goods.value.units) == whole.units) == (cents_left(whole, portions) >= 0)
  }

  // Written values that come to too much leave nothing to share. It's Line.divide that refuses
  // them, so that the limits come first, as for any split.
  written = portions.sum(portion => portion.written_cents())
  left = Money.units(max(whole.units - written, 0))

  // Rounding each share by itself could lose or invent a cent. These always add up, and they're the
  // nearest cents whenever those do. A split with no `*` has no shares.
  shares = left.split_by_weights(portions.map(portion => portion.weight())) else []
  List.filled_by(portions.size, at => {
    Portion { code, quantity, value, description } = portions[at]
    Goods { code, quantity, value: value else Value(shares[at]), description }
  })
}

fn Portion.written_cents(self) -> Int { @value?.units else 0 }

fn Portion.weight(self) -> Int {
  if @value is none { @quantity.units } else { 0 }
}

// ## Terms for claims

// The goods are as the portion at `at` gave them. For a `*`, their value is less than a cent from
// their exact share of what's left.
pub spec fn is_filled_in(goods: Goods, whole: Value, portions: [Portion], at: Int) -> Bool {
  portion = portions.get(at) else return false
  left = max(cents_left(whole, portions), 0)
  total = portions.sum(each => if each.value is none { each.quantity.units } else { 0 })
  goods.code == portion.code
    and goods.quantity == portion.quantity
    and goods.description == portion.description
    and match portion.value {
      some(written) => goods.value == written
      none => -total < goods.value.units * total - left * portion.quantity.units < total
    }
}

spec fn cents_left(whole: Value, portions: [Portion]) -> Int {
  whole.units - portions.sum(portion => portion.value?.units else 0)
}
