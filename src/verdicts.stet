// Comes to a verdict on one missing field. A search may not settle it, so this chooses when to
// search again, and how.
import ./code { Code }
import ./faults { Fault, Verdict }
import ./holders { Fate }
import ./memory { Address, Memory, Part }
import ./program { Field, Hazard, Site }
import ./search { Brief, Search, StoreRule }
import ./search/budget { max_cells }
import ./search/outward

// Runs a quick search of its own, and then a careful one if that lost track of the field.
fn searched(brief: Brief, room: Int, follow: fn(edit Search) -> Fault?) -> Verdict {
  claim result is not :harmless or not Search.verdict returned :unfinished
  claim result is not :harmless or Search.verdict returned :harmless

  var quick = Search.new(brief, room)
  fault = follow(edit quick)
  verdict = quick.verdict(fault)
  if quick.is_cut_short() or not quick.has_lost_track() { return verdict }
  var careful = Search.new(Brief { ..brief, is_careful: true }, room)
  surer_fault = follow(edit careful)
  surer = careful.verdict(surer_fault)
  if surer is :unfinished and verdict is :faulty(_) { verdict } else { surer }
}

fn common_search(brief: Brief, room: Int) -> Search {
  Search.new(Brief { ..brief, is_common: true }, room)
}

// The common search can merge facts away, so any trouble is checked alone.
fn from_entry(
  code: Code,
  brief: Brief,
  edit common: Search,
  function: Size,
  memory: Memory,
) -> Verdict {
  // It's only harmless if a search that wasn't cut short says so.
  claim result is not :harmless or Search.verdict returned :harmless

  room = common.room()
  fault = common.follow(code, function, memory)
  if common.verdict(fault) is :harmless and not common.has_lost_track() { return :harmless }
  if common.is_in_trouble() { common = common_search(brief, room) }
  verdict = searched(brief, room, (edit alone) => alone.follow(code, function, memory))

  // If a pointer has too many paths from one method, it tends to from dozens that share its
  // helpers. So each such search leaves less room for the struct's next method.
  if verdict is :unfinished and brief.hazard == :dereference { common.shrink_room() }
  verdict
}

// Says what happens if each function is called with its memory. They share one search, which is far
// quicker where they call each other.
pub fn from_entries(code: Code, hazard: Hazard?, entries: [(Size, Memory)]) -> List<Verdict> {
  brief = Brief { hazard, store_rule: :handed_over }
  var common = common_search(brief, max_cells)
  entries.map(((function, memory)) => from_entry(code, brief, edit common, function, memory))
}

fn search_site(
  code: Code,
  site: Site,
  field: Field,
  store_rule: StoreRule,
  edit fate: Fate,
) -> Verdict {
  var memory = code.usual().starts[site.function][site.block] else return :harmless
  memory.write(Address { root: site.variable, fields: field.path }, [Part { value: :missing }])
  brief = Brief { hazard: field.hazard, written_later: site.written_later, store_rule }
  searched(brief, max_cells, (edit each) => {
    fault = outward.follow(code, edit each, site.function, site.block, memory)
    fate.add(each.fate)
    fault
  })
}

// Returns the rule for a second search, if what became of the value's holders calls for one.
fn second_rule(verdict: Verdict, fate: Fate) -> StoreRule? {
  is_replaced = fate.is_replaced and not fate.is_within_reach
  match verdict {
    :faulty(fault) if is_replaced and not fault.is_direct() => :replaced
    :harmless | :unfinished if fate.is_unseen and not is_replaced => :handed_over
    else => none
  }
}

// Says what comes of the site's leaving this field empty. What code out of sight may do with a
// value in a holder depends on all that becomes of that holder, so it may take a second search.
pub fn from_site(code: Code, site: Site, field: Field) -> Verdict {
  var fate = Fate {}
  verdict = search_site(code, site, field, :followed, edit fate)

  // A field that has a setter isn't followed out of sight at all.
  if field.path.any(id => code.program.written_fields.has(id)) { return verdict }
  search_site(code, site, field, second_rule(verdict, fate) else return verdict, edit fate)
}
