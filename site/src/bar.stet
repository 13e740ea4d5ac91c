import ./rules/ledger { Spending }

// Power as a bar in three colors, which is full at `scale`. The figures beside it say the same in
// words, so screen readers skip it.
pub view SpendingBar(spending: Spending, scale: F64, ...span) {
  <span class="bar" aria-hidden="true" ...>
    <span class="used" style.width="{percent_of(spending.used, scale)}%"></span>
    <span class="conversion" style.width="{percent_of(spending.conversion, scale)}%"></span>
    <span class="idle" style.width="{percent_of(spending.idle, scale)}%"></span>
  </span>
}

pub fn percent_of(part: F64, whole: F64) -> F64 {
  if whole > 0.0 { (100.0 * part / whole).round_to(2) } else { 0.0 }
}
