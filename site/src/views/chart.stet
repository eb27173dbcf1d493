// A bar for each number of wheels, as tall as the brush would stray. The machine stops at the first
// bar that fits under the tolerance.
import ../rules/tolerance { Stray, percent }
import ../state/studio

const left = 34.0
const width = 286.0
const floor = 96.0

// The scale is logarithmic, from 0.1% at the floor to 100% at the top.
const decade_height = 30.0
const gridlines = [10, 100, 1000, 10_000]

fn level(amount: Stray) -> F64 {
  floor - decade_height * (F64(amount.clamp(10, 10_000)).log10() - 1.0)
}

// The range grows by doubling, so that the bars mostly hold still as the slider moves.
fn bars_for(count: Size, available: Size) -> Size {
  var bars = 12
  while bars <= count { bars *= 2 }
  min(bars, available)
}

pub view Chart() {
  live count = studio.rig.count()
  live bars = bars_for(@count, studio.rig.fit.wheels.size)
  live pitch = width / F64(@bars)

  <svg
    viewBox="0 0 {left + width} 112"
    role="img"
    aria-label="How far the brush strays with each number of wheels"
  >
    for amount in gridlines {
      <path class="gridline" d="M{left} {level(amount)}h{width}"/>
      <text x={left - 5.0} y={level(amount) + 3.0} text-anchor="end">{percent(amount)}</text>
    }
    for wheels in 1..=@bars {
      top = level(studio.rig.fit.strays[wheels])
      <rect
        class="bar"
        class.too-few={wheels < @count}
        class.chosen={wheels == @count}
        x={left + F64(wheels - 1) * @pitch}
        y={top}
        width={@pitch * 0.8}
        height={floor - top}
      />
    }
    <path class="threshold" d="M{left} {level(studio.rig.tolerance)}h{width}"/>
    <text x={left} y="109">"1 wheel"</text>
    <text x={left + width / 2.0} y="109" text-anchor="middle">"how far each count strays"</text>
    <text x={left + width} y="109" text-anchor="end">"{@bars} wheels"</text>
  </svg>
}
