import ./samples { peak }

test "no trace is flat, so each can be scaled to fill its row" (engine: Engine) {
  traces = Traces(engine)
  expect peak(traces.voice) > 0.0 and traces.headers.all(trace => peak(trace) > 0.0)
}
