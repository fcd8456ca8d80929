import ./plot

test "no trace is flat, so each can be scaled to fill its row" (engine: Engine) {
  traces = Traces(engine)
  expect plot.peak(traces.voice) > 0.0 and traces.headers.all(trace => plot.peak(trace) > 0.0)
}
