// Fields for numbers. They hold text, because one that holds a number refuses an entry with only
// "This isn't valid.", whatever message its type has.
import browser
import widgets/toasts
import ./quantity { Quantity }

// Returns the number that she typed, or else tells her what the field takes.
pub fn read_or_explain(label: Str, quantity: Quantity, typed: Str) -> Int? {
  has_decimal_comma = NumberFormat(navigator.language).format(0.5).has(',')
  number = quantity.read(typed, has_decimal_comma)
  if number is none {
    toasts.show("{label}: {quantity.rule()}", kind: :warning, duration: 10s)
  }

  number
}

// After an entry that's refused, the field shows the old number again.
pub view NumberField(label: Str, quantity: Quantity, number: Int, on.change: Int) {
  <input
    inputmode="numeric"
    aria-label={label}
    value="{number}"
    on.change={on.change(read_or_explain(label, quantity, value) else return)}
  />
}
