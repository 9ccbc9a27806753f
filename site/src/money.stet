// Providers quote a segment to a hundredth of a centavo.
pub type Reais = Decimal(4)

// A price is never 0, so fewer segments always means a lower bill.
pub type Price = Reais where 0 < it <= 10, "Enter a price above 0, and up to 10 reais."

pub fn cost(segments: Int, price: Price) -> Reais {
  claim result.units == segments * price.units

  Reais.units(segments * price.units)
}

pub fn show(amount: Reais) -> Text {
  require amount >= 0

  centavos = (amount.units + 50) / 100
  "R$ {(centavos / 100).with_commas()}.{(centavos % 100).zero_pad(2)}"
}

expect show(cost(1_234_567, 0.08)) == "R$ 98,765.36"
expect show(0.0449) == "R$ 0.04"
expect show(0.995) == "R$ 1.00"
