// Proves rule 3 from a node's updates to a client's answer, and rules 7, 11 and 14, for any
// history of the engine's commands. The server doesn't call this module.
import ./engine { Command }
import ./filter { Holding, Service, Summary }
import ./parts { WaitingSet }
import ./registry { NodeName, Query, Receipt, Refusal, Registry, Room, Settings, Update }

// `next_page` is the client that's looking for a service, asking for its next page.
pub type Event = command(Command) | restart_from_snapshot | next_page(Room, Moment)

// One node, and what it really holds as of each of its versions.
pub data Node { name: NodeName, holdings: Map<u64, Holding> }

// Whether an update in this node's name is built from its holdings as PROTOCOL.md says. Nothing is
// asked of other nodes, or of the order in which updates arrive, or of how often.
spec fn Node.is_truthful_in(self, event: Event) -> Bool {
  :command(command) = event else return true
  update = command.update() else return true
  if update.node != @name or update.change is :leave { return true }
  holding = @holdings.get(update.version) else return false
  match update.change {
    :whole(filter) => Summary.of(filter).summarizes(holding)
    :delta(base, delta) => @holdings.get(base) is some(before) and delta.describes(before, holding)
    :part(part) =>
      part.count == holding.shape.part_count and part.filter.is_part_of(holding, part.number)
    :leave => true
  }
}

spec fn Node.holds(self, service: Service, version: u64) -> Bool {
  @holdings.get(version) is some(holding) and holding.services().has(service)
}

// What a node may count on, once the update with this version has been accepted.
data Promise { service: Service, version: u64, accepted_at: Moment, settings: Settings }

spec fn Promise.ends(self) -> Moment { @accepted_at + @settings.lease }

// Whether a later event leaves the promise standing. It doesn't if the node removes the service or
// leaves at a higher version, the clock is outside the lease, or the operator changes the key or
// the budget or cuts the lease.
spec fn Promise.outlasts(self, node: Node, event: Event) -> Bool {
  match event {
    :command(:accept(update, now) | :accept_without_growth(update, now)) =>
      @outlasts_update(node, update, now)
    :command(:accept_in_outage(update, now, began, _)) =>
      @outlasts_update(node, update, now) and began <= @ends()
    :command(:configure(settings)) => settings.key_fingerprint == @settings.key_fingerprint
      and settings.budget == @settings.budget
      and settings.lease >= @settings.lease
    :command(:resume(began, _)) => began <= @ends()
    :command(:forget_expired(now)) | :next_page(_, now) => now <= @ends()
    :command(:try_disk) | :restart_from_snapshot => true
  }
}

spec fn Promise.outlasts_update(self, node: Node, update: Update, now: Moment) -> Bool {
  update.node != node.name
    or (@accepted_at <= now <= @ends()
      and (update.version <= @version
        or (update.change is not :leave and node.holds(@service, update.version))))
}

// Runs the `earlier` events on a new registry, then the update, and then the `later` events.
// Returns the names that the client collects, or none if the update is a leave or only left
// waiting, or the client doesn't get to the last page.
pub fn names_after(
  node: Node,
  earlier: [Event],
  update: Update,
  now: Moment,
  judged_at: Moment,
  has_spare_memory: Bool,
  later: [Event],
  service: Service,
) -> List<NodeName>? fails Refusal {
  spec promise = Promise {
    service,
    version: update.version,
    accepted_at: now,
    settings: replay(node, earlier).settings,
  }

  spec is_owed = update.node == node.name
    and node.holds(service, update.version)
    and node.is_truthful_in(:command(:accept(update, now)))
    and (every event in earlier { node.is_truthful_in(event) })
    and every event in later { node.is_truthful_in(event) and promise.outlasts(node, event) }

  // **Rule 3.** A service that a node has added and not removed always makes a query list it.
  claim if is_owed and succeeds and result is some(names) { names.has(node.name) }

  var registry = replay(node, earlier)
  command = engine.command_for(update, now, judged_at, has_spare_memory)
  if run_command(edit registry, node, command) != :accepted { return none }
  prove registry.settings == promise.settings
  prove registry.entries.value_of(update.node)?.lease_ends == promise.ends()
  var names = List<NodeName>()
  for event in later {
    invariant if is_owed {
      node.is_summarized_in(registry) and promise.is_kept_in(node, registry)
    }

    invariant if is_owed {
      names.has(node.name) or (if names.last() is some(last) { last < node.name })
    }

    if event is :next_page(room, asked_at) {
      prove if is_owed { registry.is_candidate(node.name, service, asked_at) } by {
        kept_promise_is_found(node, promise, registry, asked_at)
      }

      page = registry.candidates(Query { service, after: names.last(), room }, asked_at)
      names.append(page.nodes)
      if not page.has_more { return names }
    }

    run_event(edit registry, node, event)
  }

  none
}

// Whether an event is a summary from this node, whole or in part.
spec fn Node.joins_in(self, event: Event) -> Bool {
  event is :command(command)
    and command.update() is some(update)
    and update.node == @name
    and update.change is :whole(_) | :part(_)
}

// A node that has left stays out for any length of time, if no summary or part comes in its name.
//
// Runs a command and then the `later` events. Returns the registry, or none if it wasn't a leave.
pub fn leave_lasts_until_a_join(
  take registry: Registry,
  node: Node,
  command: Command,
  later: [Event],
) -> Registry? fails Refusal {
  spec stays_away = command.update()?.node == node.name
    and every event in later { not node.joins_in(event) }

  // **Rule 7.** Nothing but its own summary or part brings back a node that has left.
  claim if stays_away and succeeds and result is some(after) { not after.entries.has(node.name) }

  if engine.execute(edit registry, command) != :left { return none }
  for event in later {
    invariant if stays_away { not registry.entries.has(node.name) }

    run_event(edit registry, node, event)
  }

  registry
}

// The time that an event judges leases by. In an outage, that's when the outage began.
spec fn Event.judged_at(self) -> Moment? {
  match self {
    :command(:accept(_, now) | :accept_without_growth(_, now) | :forget_expired(now)) => now
    :command(:accept_in_outage(_, _, began, _) | :resume(began, _)) => began
    :command(:configure(_) | :try_disk) | :restart_from_snapshot | :next_page(_, _) => none
  }
}

// Whether an event comes by this time, or in an outage that began by then.
spec fn Event.is_by(self, time: Moment) -> Bool {
  if @judged_at() is some(judged_at) { judged_at <= time }
}

// Whether an event is a summary from this node, whole or in part, with a version above this one.
spec fn Node.joins_above(self, version: u64, event: Event) -> Bool {
  @joins_in(event)
    and event is :command(command)
    and command.update() is some(update)
    and update.version > version
}

// Whether neither the node's summary nor its waiting parts have this version, or a lower one.
spec fn Node.is_past(self, version: u64, registry: Registry) -> Bool {
  entry = registry.entries.value_of(@name) else return true
  (if entry.stored is some(stored) { stored.version > version })
    and if entry.waiting is some(set) { set.version > version }
}

// For one lease, it stays out even if those do come, unless their version is above the leave's.
//
// Runs a leave, and then the `later` events. Returns the registry, or none if it wasn't a leave.
pub fn leave_bars_older_joins_for_a_lease(
  take registry: Registry,
  node: Node,
  leave: Update,
  now: Moment,
  judged_at: Moment,
  has_spare_memory: Bool,
  later: [Event],
) -> Registry? fails Refusal {
  spec ends = now + (old registry).settings.lease
  spec is_owed = leave.node == node.name
    and (has_spare_memory or (old registry).live_entry(node.name, min(judged_at, now)) is not none)
    and every event in later { event.is_by(ends) }
  spec stays_away = every event in later { not node.joins_above(leave.version, event) }

  // **Rule 14.** For a lease after a node has left, nothing that it sent earlier lists it or takes
  // a place, whatever else it sends.
  claim if is_owed and succeeds and result is some(after) {
    node.is_past(leave.version, after) and if stays_away { not after.entries.has(node.name) }
  }

  command = engine.command_for(leave, now, judged_at, has_spare_memory)
  if engine.execute(edit registry, command) != :left { return none }
  for event in later {
    invariant if is_owed {
      node.is_shut_out(leave.version, ends, registry)
        and if stays_away { not registry.entries.has(node.name) }
    }

    run_event(edit registry, node, event)
  }

  registry
}

// ## The steps of those proofs

// Whatever summary is stored for the node is that of what it held at the stored version, and any
// waiting parts are of what it held at theirs.
spec fn Node.is_summarized_in(self, registry: Registry) -> Bool {
  entry = registry.entries.value_of(@name) else return true
  (if entry.stored is some(stored) {
    @holdings.get(stored.version) is some(holding) and stored.summary.summarizes(holding)
  }) and if entry.waiting is some(set) { @has_parts_in(set.value) }
}

spec fn Node.has_parts_in(self, set: WaitingSet) -> Bool {
  holding = @holdings.get(set.version) else return false
  every at in 0..set.slots.size {
    if set.slots[at] is some(filter) { filter.is_part_of(holding, at) }
  }
}

spec fn Promise.is_kept_in(self, node: Node, registry: Registry) -> Bool {
  registry.entries.value_of(node.name) is some(entry)
    and entry.stored is some(stored)
    and stored.version >= @version
    and node.holds(@service, stored.version)
    and entry.lease_ends >= @ends()
    and registry.settings.key_fingerprint == @settings.key_fingerprint
    and registry.settings.budget == @settings.budget
    and registry.settings.lease >= @settings.lease
}

// Whether a leave at this version or above is remembered until this time, and nothing older is
// held.
spec fn Node.is_shut_out(self, version: u64, until: Moment, registry: Registry) -> Bool {
  @is_past(version, registry)
    and registry.departures.by_node.value_of(@name) is some(left)
    and left.version >= version
    and left.ends >= until
}

// Whether each leave that shut the node out before an event still does, unless its time is up, and
// only a newer summary or part has given the node a place.
spec fn Node.stays_shut_out(self, event: Event, before: Registry, after: Registry) -> Bool {
  has_joined = not before.entries.has(@name) and after.entries.has(@name)
  every version: u64 {
    every until: Moment {
      if @is_shut_out(version, until, before) and event.is_by(until) {
        @is_shut_out(version, until, after) and if has_joined { @joins_above(version, event) }
      }
    }
  }
}

proof fn kept_promise_is_found(node: Node, promise: Promise, registry: Registry, now: Moment) {
  require node.is_summarized_in(registry) and promise.is_kept_in(node, registry)
  require now <= promise.ends()
  claim registry.is_candidate(node.name, promise.service, now)

  // The stored summary is that of a holding that has the service.
  if registry.entries.value_of(node.name)?.stored is some(stored)
      and node.holdings.get(stored.version) is some(holding) {
    filter.held_service_is_found(stored.summary, holding, promise.service)
  }
}

fn replay(node: Node, events: [Event]) -> Registry {
  // **Rule 11.** Whatever has happened, a node's summary is of all that it held at one version.
  claim if every event in events { node.is_truthful_in(event) } { node.is_summarized_in(result) }

  var registry = Registry.new()
  for event in events { run_event(edit registry, node, event) }

  registry
}

fn run_event(edit registry: Registry, node: Node, event: Event) {
  claim if node.is_summarized_in(old registry) and node.is_truthful_in(event) {
    node.is_summarized_in(registry)
  }

  claim every promise: Promise {
    if promise.is_kept_in(node, old registry) and promise.outlasts(node, event) {
      promise.is_kept_in(node, registry)
    }
  }

  claim if not (old registry).entries.has(node.name) and not node.joins_in(event) {
    not registry.entries.has(node.name)
  }

  claim node.stays_shut_out(event, old registry, registry)

  match event {
    :command(command) => _ = run_command(edit registry, node, command) catch _ {}
    :restart_from_snapshot => { registry = registry.through_snapshot() }
    :next_page(_, _) => {}
  }
}

fn run_command(edit registry: Registry, node: Node, command: Command) -> Receipt? fails Refusal {
  spec is_honest = node.is_summarized_in(old registry) and node.is_truthful_in(:command(command))
  claim if is_honest { node.is_summarized_in(registry) }
  claim if succeeds and result == :accepted and command.update() is some(update) {
    registry.entries.value_of(update.node)?.stored?.version == update.version
  }

  claim node.stays_shut_out(:command(command), old registry, registry)

  spec stored = registry.entries.value_of(node.name)?.stored
  receipt = engine.execute(edit registry, command)
  prove if is_honest { node.is_summarized_in(registry) } by {
    if command.update() is some(update)
        and update.change is :delta(base, delta)
        and stored is some(before)
        and registry.entries.value_of(node.name)?.stored is some(after)
        and node.holdings.get(base) is some(held)
        and node.holdings.get(update.version) is some(next)
        and before.summary.summarizes(held)
        and delta.describes(held, next)
        and delta.turns(before.summary, after.summary) {
      filter.delta_keeps_the_summary(before.summary, delta, after.summary, held, next)
    }
  }

  receipt
}
