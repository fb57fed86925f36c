// The pieces of a chart whose rows are people, and whose columns are years.
import ../../share/ages { youngest_witness }

// The years that a chart shows, including both ends. Each gets an equal width.
pub data Scale { first: Int, last: Int }

// The share of the chart's width that this many years take, as a percentage.
fn Scale.percent(self, years: Int) -> F64 { 100.0 * F64(years) / F64(@last - @first + 1) }

// Round years to label, with at most ten to a chart.
fn Scale.ticks(self) -> List<Int> {
  step = [5, 10, 20, 50, 100].first_where(it => (@last - @first) / it < 10) else 200
  var years = List<Int>()
  for year in @first..=@last {
    if year % step == 0 { years.push(year) }
  }

  years
}

pub view Axis(scale: Scale) {
  <div class="axis" aria-hidden="true">
    for year in scale.ticks() {
      <span style.left="{scale.percent(year - scale.first)}%">"{year}"</span>
    }
  </div>
}

// Covers the years from `first` through `last`, as far as the chart shows them.
pub view Span(scale: Scale, first: Int, last: Int, children: view(), ...div) {
  (start, end) = (max(first, scale.first), min(last, scale.last))
  if start <= end {
    <div
      style.left="{scale.percent(start - scale.first)}%"
      style.width="{scale.percent(end - start + 1)}%"
      ...
    >
      children()
    </div>
  }
}

// Shades the years in which someone was too young to remember.
pub view Infancy(scale: Scale, birth_year: Int) {
  <Span class="infancy" scale={scale} first={birth_year} last={birth_year + youngest_witness - 1}/>
}
