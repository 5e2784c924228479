// What a search finds.
import ./program { Call, Position }

// A step on the way to a fault. The source is its call's.
pub data Hop { kind: HopKind, position: Position, function: Size, source: Size? = none }

pub table HopKind  | phrase: Str {
  into_call        | "calls"
  returned         | "gets it from"
  handed_over      | "hands it to code that may call"
  returned_outside | "returns it to code that may call"
}

pub fn hops_at(call: Call, kind: HopKind, function: Size) -> List<Hop> {
  [Hop { kind, position: call.position else return [], function, source: call.source }]
}

pub data Fault { operation: Size, hops: List<Hop> = [] }

// Otherwise the fault depends on what code out of sight does with the value.
pub fn Fault.is_direct(self) -> Bool { @hops.all(hop => hop.kind is :into_call | :returned) }

pub fn Fault.after(self, hops: [Hop]) -> Fault { Fault { ..self, hops: hops + @hops } }

// A direct fault is best. Of the others, the shortest is the easiest to judge.
pub fn improves_on(fault: Fault, known: Fault?) -> Bool {
  earlier = known else return true
  not earlier.is_direct() and (fault.is_direct() or fault.hops.size < earlier.hops.size)
}

// A search is unfinished if it had to leave some paths out, and found no fault on the others.
pub type Verdict = harmless | unfinished | faulty(Fault)
