// Passes each run's fault up to all that call it. A run is a function that the search has followed.
import ./faults { Fault, Hop, improves_on }

// `hops` lead from the calling run into the one that it calls.
data Caller { run: Size, hops: List<Hop> }

pub type Blame { faults: Map<Size, Fault> = Map(), callers: Map<Size, Set<Caller>> = Map() }
  // What a helper requires, its callers require too.
  claim every callee: Size, caller: Caller {
    if is_listed(@callers, callee, caller) and @faults.has(callee) { @faults.has(caller.run) }
  }

spec fn is_listed(callers: Map<Size, Set<Caller>>, callee: Size, caller: Caller) -> Bool {
  callers.get(callee) is some(known) and known.has(caller)
}

pub spec fn Blame.has_call(self, from: Size, to: Size) -> Bool {
  any caller: Caller { is_listed(@callers, to, caller) and caller.run == from }
}

pub spec fn Blame.keeps(self, earlier: Blame) -> Bool {
  (every run: Size {
    if earlier.faults.has(run) { @faults.has(run) }
  })
    and every callee: Size, caller: Caller {
      if is_listed(earlier.callers, callee, caller) { is_listed(@callers, callee, caller) }
    }
}

pub fn Blame.new() -> Blame { Blame {} }

pub fn Blame.fault_of(self, run: Size) -> read Fault? { @faults.get(run) }

// Returns the runs that have a new or a better fault as a result.
pub fn Blame.add_fault(edit self, failing: Size, take found: Fault) -> List<Size> {
  claim @faults.has(failing)
  claim identical(@callers, old @callers) and @keeps(old self)

  // No other run is blamed unless it calls one that is.
  claim every run: Size {
    if @faults.has(run) and not (old @faults).has(run) and run != failing {
      any callee: Size, caller: Caller {
        @faults.has(callee) and is_listed(@callers, callee, caller) and caller.run == run
      }
    }
  }

  var changed = List<Size>(), waiting: List<(Size, Fault)> = [(failing, found)]
  while waiting.pop() is some((run, fault)) {
    invariant identical(@callers, old @callers)
    invariant every known: Size {
      if (old @faults).has(known) { @faults.has(known) }
    }

    invariant @faults.has(failing) or waiting.any(each => each.0 == failing)
    invariant every callee: Size, caller: Caller {
      if is_listed(@callers, callee, caller) and @faults.has(callee) {
        @faults.has(caller.run) or waiting.any(each => each.0 == caller.run)
      }
    }

    invariant every blamed: Size {
      if (@faults.has(blamed) or waiting.any(each => each.0 == blamed))
          and not (old @faults).has(blamed)
          and blamed != failing {
        any callee: Size, caller: Caller {
          @faults.has(callee) and is_listed(@callers, callee, caller) and caller.run == blamed
        }
      }
    }

    if not improves_on(fault, @faults.get(run)) { continue }
    if @callers.get(run) is some(callers) {
      waiting.append(callers.keys().map(caller => (caller.run, fault.after(caller.hops))))
    }

    @faults[run] = fault
    changed.push(run)
  }

  changed
}

// Returns the same, since the callee may have a fault already.
pub fn Blame.add_call(edit self, from: Size, to: Size, hops: [Hop]) -> List<Size> {
  claim @has_call(from, to) and @keeps(old self)

  changed: List<Size> = if @faults.get(to) is some(fault) {
    @add_fault(from, fault.after(hops))
  } else {
    []
  }

  @callers.get_or_insert(to, Set()).add(Caller { run: from, hops })
  changed
}

// Each run in the chain calls the next. It may be any length, and may have a run more than once.
pub proof fn reaches_every_caller(blame: Blame, chain: [Size]) {
  require every at in 1..chain.size { blame.has_call(chain[at - 1], chain[at]) }
  require chain.last() is some(helper) and blame.fault_of(helper) is not none

  claim blame.fault_of(chain[0]) is not none

  if chain.size > 1 { reaches_every_caller(blame, chain[1..]) }
}
