import ./layouts { full_code, value_of }
import ./model

test "the formula is the sum of gap² - gap" {
  for layout in model.all_layouts().filter(layout => layout.width() <= 10) {
    var sum = 0.0
    for code in 0..full_code(layout) {
      value = value_of(layout, code)
      expected = if value == layout.exact_up_to() { 1.0 } else { sum }
      expect (variance(layout, value) - expected).abs() <= 1e-12 * expected

      gap = F64(model.gap_at(layout, value))
      sum += gap * gap - gap
    }
  }
}
