type Run = Size where it < 5
type Event = calls(from: Run, to: Run) | faults(Run)

// Works out which runs can get to a fault, from all the events at once.
fn reaching_a_fault(events: [Event]) -> Set<Size> {
  var reaching = Set<Size>()
  for _ in events {
    for event in events {
      match event {
        :faults(run) => reaching.add(run)
        :calls(from, to) => if reaching.has(to) { reaching.add(from) }
      }
    }
  }

  reaching
}

test "just the runs that can get to a fault are blamed, in whatever order they're found" (
  events: List<Event>,
) {
  var blame = Blame()
  for event in events {
    _ = match event {
      :faults(run) => blame.add_fault(run, Fault { operation: run })
      :calls(from, to) => blame.add_call(from, to, [])
    }
  }

  expected = reaching_a_fault(events)
  for run in 0..5 {
    expect (blame.fault_of(run) is not none) == expected.has(run)
  }
}
