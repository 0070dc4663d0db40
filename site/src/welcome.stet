// What a visitor sees first.

pub view Welcome() {
  <div class="welcome">
    <h1>"Listen in as we work out what shakes another world"</h1>
    <p>
      "These are our team's own working conversations. Each opens to everyone on the day that the data it discusses is released."
    </p>
    <svg
      class="trace"
      viewBox="0 -50 {trace_width} 100"
      preserveAspectRatio="none"
      aria-hidden="true"
    >
      <polyline points="{trace_points()}"/>
    </svg>
  </div>
}

const trace_width = 900

// A made-up seismogram, with a little noise, a P wave and then a larger S wave.
fn trace_points() -> Text {
  List
    .filled_by(trace_width, i => {
      x = F64(i)
      loudness = 2.0 + 20.0 * ringing(x - 240.0, 70.0) + 46.0 * ringing(x - 400.0, 130.0)
      wave = 0.55 * (x * 1.31).sin() + 0.3 * (x * 0.53).sin() + 0.15 * (x * 2.17).sin()
      "{i},{(loudness * wave).to_fixed(1)}"
    })
    .join(" ")
}

fn ringing(since_arrival: F64, decay: F64) -> F64 {
  if since_arrival < 0.0 { 0.0 } else { (-since_arrival / decay).exp() }
}
