part of resolver

// Whether each name is an alias of the one after it.
pub spec fn is_path(supplied: Zones, question: Question, path: [Name]) -> Bool {
  path.size > 0
    and every at in 1..path.size { next_name(supplied, question, path[at - 1]) == path[at] }
}

// Aliases that come back to a name within 32 steps are called a loop. Those that take longer are
// called endless, and so are never taken to work, or to be unverified.
pub proof fn every_loop_is_found(supplied: Zones, question: Question, path: [Name], again: Size) {
  require is_path(supplied, question, path)
  require again < path.size - 1 and path[again] == path[path.size - 1]

  claim resolve(supplied, path[0], question).end is :circular | :too_many_aliases
  claim if path.size - 1 <= 32 { resolve(supplied, path[0], question).end is :circular }

  trace = resolve(supplied, path[0], question)
  stays_on_path(supplied, question, path, trace, min(path.size - 1, trace.aliases.size))
  stays_on_loop(supplied, question, path, again, trace, trace.aliases.size)
}

// Up to 32 aliases that lead outside the supplied zones, or into a delegated zone that wasn't
// supplied, end as unverified.
pub proof fn every_way_out_is_unverified(supplied: Zones, question: Question, path: [Name]) {
  require is_path(supplied, question, path) and path.size - 1 <= 32
  require is_out_of_reach(supplied, path[path.size - 1])

  claim resolve(supplied, path[0], question).end is :unverified(:outside | :delegated(_))

  trace = resolve(supplied, path[0], question)
  stays_on_path(supplied, question, path, trace, min(path.size - 1, trace.aliases.size))
  if trace.end is :circular {
    never_leaves_loop(supplied, question, path, trace, path.size - 1)
  }
}

// The lookup of one family takes the same steps as that of an address, so it ends where that does,
// unless it has an alias of its own there.
proof fn families_end_together(supplied: Zones, start: Name, family: Question) {
  require family is :a | :aaaa

  spec both = resolve(supplied, start, :address)
  claim if next_name(supplied, family, both.name) is none {
    resolve(supplied, start, family).end is not (:circular | :too_many_aliases)
  }

  path = both.aliases.map(alias => alias.name) + [both.name]
  prove is_path(supplied, family, path)
  trace = resolve(supplied, start, family)
  stays_on_path(supplied, family, path, trace, min(path.size - 1, trace.aliases.size))
  if trace.end is :circular {
    never_leaves_loop(supplied, family, path, trace, path.size - 1)
  }
}

spec fn name_after(trace: Trace, steps: Int) -> Name {
  if 0 <= steps < trace.aliases.size { trace.aliases[steps].name } else { trace.name }
}

spec fn follows_aliases(supplied: Zones, question: Question, start: Name, trace: Trace) -> Bool {
  name_after(trace, 0) == start and every at in 0..trace.aliases.size {
    next_name(supplied, question, trace.aliases[at].name) == name_after(trace, at + 1)
  }
}

proof fn stays_on_path(
  supplied: Zones,
  question: Question,
  path: [Name],
  trace: Trace,
  steps: Int,
) {
  require is_path(supplied, question, path) and follows_aliases(supplied, question, path[0], trace)
  require 0 <= steps < path.size and steps <= trace.aliases.size

  claim every at in 0..=steps { name_after(trace, at) == path[at] }

  if steps > 0 { stays_on_path(supplied, question, path, trace, steps - 1) }
}

proof fn stays_on_loop(
  supplied: Zones,
  question: Question,
  path: [Name],
  again: Size,
  trace: Trace,
  steps: Int,
) {
  require is_path(supplied, question, path) and follows_aliases(supplied, question, path[0], trace)
  require again < path.size - 1 and path[again] == path[path.size - 1]
  require 0 <= steps <= trace.aliases.size

  claim any at in 0..path.size - 1 { path[at] == name_after(trace, steps) }

  if steps > 0 {
    stays_on_loop(supplied, question, path, again, trace, steps - 1)
  }
}

proof fn never_leaves_loop(
  supplied: Zones,
  question: Question,
  path: [Name],
  trace: Trace,
  steps: Int,
) {
  require is_path(supplied, question, path) and follows_aliases(supplied, question, path[0], trace)
  require any alias in trace.aliases { alias.name == trace.name }
  require 0 <= steps < path.size

  claim any alias in trace.aliases { alias.name == path[steps] }

  if steps > 0 {
    never_leaves_loop(supplied, question, path, trace, steps - 1)
  }
}
