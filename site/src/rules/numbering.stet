// Made-up SKUs count up from P-0001. A pasted one can have a number of any size, and counts too.
import big { Nat }
import ./field { key_of }
import ./product { Sku }

pub fn highest(first: Sku, others: [Sku]) -> Sku {
  var best = first, best_number = number_of(first)
  for sku in others {
    number = number_of(sku)
    if number.compare(best_number) > 0 { (best, best_number) = (sku, number) }
  }

  best
}

pub fn next(sku: Sku) -> Sku {
  "P-{number_of(sku).add(Nat.from_u64(1)).decimal().pad_start(4, fill: '0')}"
}

// It's zero for a SKU of any other form.
fn number_of(sku: Sku) -> Nat {
  key = key_of(sku)
  digits = key.strip_prefix("p-") else return Nat.zero()
  Nat.parse_decimal(digits, max_digits: digits.size) else Nat.zero()
}
