// The rules about several calls, each as a function that makes them. This file is only here for its
// proofs, and the package's users can't import it.

import ./alerts {
  count_value_alerts, count_runaway_alerts, tells_of_value_limit, tells_of_stream_limit,
}
import ./labelsets { Label, Limits, Registry, ServiceId, StreamId, StreamLabel }
import ./tables/entries { has_conflict, same_labels }

// Everything that can change a registry.
pub type Call =
  | add_service(Text, Limits)
  | record(ServiceId, List<Label>)
  | take_alerts
  | retire_idle(ServiceId)
  | set_limits(ServiceId, Limits)
  | mark_label(ServiceId, Text)
  | lift_mark(ServiceId, Text)

// Whether none of these calls retires this service's streams, changes its limits, or adds or lifts
// one of its marks.
spec fn leave_alone(calls: [Call], service: ServiceId) -> Bool {
  every call in calls {
    call != :retire_idle(service)
      and not (call is :set_limits(own, _) and own == service)
      and not (call is :mark_label(marked, _) and marked == service)
      and not (call is :lift_mark(lifted, _) and lifted == service)
  }
}

// Whether each mark that none of these calls lifts is still there, on a label with no more values.
spec fn keep_marks(calls: [Call], registry: Registry, before: Registry) -> Bool {
  every service: ServiceId {
    every label: Str {
      lift(calls, service, label) or registry.keeps_mark(service, label, before)
    }
  }
}

spec fn lift(calls: [Call], service: ServiceId, label: Str) -> Bool {
  any call in calls {
    call is :lift_mark(own, lifted) and own == service and lifted == label
  }
}

// Returns the streams that were retired.
fn make_calls(edit registry: Registry, calls: [Call]) -> List<StreamId> {
  claim registry.keeps_streams(old registry, result) and keep_marks(calls, registry, old registry)
  claim every service: ServiceId {
    if leave_alone(calls, service) { registry.keeps_homes_in(service, old registry) }
  }

  var retired = List<StreamId>()
  for call in calls {
    // Each call keeps these, so any number of them do.
    invariant registry.keeps_streams(old registry, retired)

    retired.append(make_call(edit registry, call))
  }

  retired
}

fn make_call(edit registry: Registry, call: Call) -> List<StreamId> {
  claim registry.keeps_streams(old registry, result) and keep_marks([call], registry, old registry)
  claim every service: ServiceId {
    if leave_alone([call], service) { registry.keeps_homes_in(service, old registry) }
  }

  claim every service: ServiceId {
    if call != :take_alerts and (old registry).has_waiting(service) {
      registry.has_waiting(service)
    }
  }

  match call {
    :add_service(name, limits) => _ = registry.add_service(name, limits) catch _ { return [] }
    :record(service, labels) => {
      stream = registry.record(service, labels)
      proof labelsets.recording_keeps_alerts_waiting(
        old registry,
        registry,
        service,
        labels,
        stream,
      )
    }
    :take_alerts => _ = registry.take_alerts()
    :retire_idle(service) => {
      retired = registry.retire_idle(service)
      prove if (old registry).has_waiting(service) { registry.has_waiting(service) }
      return retired.map(one => one.stream)
    }
    :set_limits(service, limits) => registry.set_limits(service, limits) catch _ {}
    :mark_label(service, label) => {
      registry.mark_label(service, label)
      proof labelsets.marking_keeps_alerts_waiting(old registry, registry, service, label)
    }
    :lift_mark(service, label) => registry.lift_mark(service, label)
  }

  []
}

// Rules 1 and 2: the same labels get the same number, in any order, whatever happens in between,
// short of retiring this service's streams, changing its limits, or adding or lifting one of its
// marks.
pub fn number_is_kept(
  edit registry: Registry,
  service: ServiceId,
  labels: [Label],
  between: [Call],
  reordered: [Label],
) -> Bool {
  claim if same_labels(labels, reordered) and leave_alone(between, service) { result }

  first = registry.record(service, labels)
  _ = make_calls(edit registry, between)
  spec before = registry
  second = registry.record(service, reordered)
  proof if leave_alone(between, service) {
    prove before.is_home(service, first, labels)
    labelsets.has_one_home(registry, service, first, labels, second, reordered)
  }

  first == second
}

// Rule 2: labels that got a stream of their own go on getting it, through any calls at all, unless
// one of those returned it as retired, or they left one of the labels marked.
pub fn stream_lasts_until_retired(
  edit registry: Registry,
  service: ServiceId,
  labels: [Label],
  between: [Call],
  reordered: [Label],
) -> Bool {
  claim if same_labels(labels, reordered) { result }

  first = registry.record(service, labels)
  if registry.is_overflow(first) { return true }

  spec before = registry
  if make_calls(edit registry, between).has(first) { return true }
  marks = registry.marked_labels(service)
  if labels.any(label => marks.has(label.name)) { return true }

  proof labelsets.own_stream_keeps_labels(before, registry, service, first, labels)
  proof labelsets.own_stream_is_home(registry, service, first, labels)
  second = registry.record(service, reordered)
  proof labelsets.has_one_home(registry, service, first, labels, second, reordered)
  first == second
}

// Rules 2 and 4: a number has the entries of one service. Unless it's an overflow stream or is
// retired in between, they all have the same labels. Those are the ones that `labels_of` gives.
pub fn streams_stay_apart(
  edit registry: Registry,
  service: ServiceId,
  labels: [Label],
  between: [Call],
  other_service: ServiceId,
  others: [Label],
) -> ProofOnly<Bool> {
  claim result

  stream = registry.record(service, labels)
  is_overflow = registry.is_overflow(stream)
  spec before = registry
  is_retired = make_calls(edit registry, between).has(stream)
  proof if not is_overflow and not is_retired {
    labelsets.own_stream_keeps_labels(before, registry, service, stream, labels)
  }

  spec after = registry
  if registry.record(other_service, others) != stream { return proof_only(true) }
  if is_overflow or is_retired { return proof_only(service == other_service) }

  shown = registry.labels_of(stream)
  proof labelsets.exact_labels_last(after, registry, service, stream, labels)
  prove every label: StreamLabel {
    shown.has(label)
      == (label.value is some(value) and labels.has(Label { name: label.name, value }))
  }

  prove service == other_service and registry.shows(service, shown, others)
  prove are_exactly(shown, labels)
  prove every label in others {
    shown.has(StreamLabel { name: label.name, value: label.value })
  }

  prove every label in labels { others.has(label) } by {
    prove shown.has(StreamLabel { name: label.name, value: label.value })
  }

  proof_only(
    service == other_service and same_labels(labels, others) and are_exactly(shown, labels)
  )
}

spec fn are_exactly(shown: [StreamLabel], labels: [Label]) -> Bool {
  (every label in labels {
    shown.has(StreamLabel { name: label.name, value: label.value })
  })
    and every label in shown {
      label.value is some(value) and labels.has(Label { name: label.name, value })
    }
}

// A registry that sent everything to overflow would keep the rules above. This says that an entry
// only goes there if it gives a label two values, or its service is full, or one of its labels is
// at its limit or marked.
pub fn overflow_has_a_reason(
  edit registry: Registry,
  service: ServiceId,
  labels: [Label],
) -> ProofOnly<Bool> {
  claim result

  used = registry.streams_used(service)
  stream = registry.record(service, labels)
  spec limits = registry.limits_of(service)
  proof labelsets.overflows_for_a_reason(registry, service, stream, labels)
  if not registry.is_overflow(stream) { return proof_only(true) }
  if stream == registry.catch_all(service) {
    return proof_only(has_conflict(labels) or registry.streams_used(service) == limits.streams)
  }

  counts = labels.map(label => registry.value_count(service, label.name))
  spec has_mark = any label in labels { registry.is_marked(service, label.name) }
  proof_only(used == limits.streams or counts.has(limits.values_per_label) or has_mark)
}

// A full service doesn't turn an entry away if folding the values that no stream has gives one of
// its streams.
pub fn full_service_folds_if_it_can(
  edit registry: Registry,
  stream: StreamId,
  labels: [Label],
) -> ProofOnly<Bool> {
  claim result

  service = registry.service_of(stream)
  if stream == registry.catch_all(service) or registry.is_vacant(stream) { return proof_only(true) }
  if registry.streams_used(service) < registry.limits_of(service).streams {
    return proof_only(true)
  }

  shown = registry.labels_of(stream)
  spec fits = not has_conflict(labels) and registry.shows(service, shown, labels)
  proof if fits {
    labelsets.shown_entry_is_home(registry, stream, shown, labels)
  }

  given = registry.record(service, labels)
  proof if fits {
    labelsets.has_one_home(registry, service, stream, labels, given, labels)
  }

  proof_only(not fits or given == stream)
}

// Rule 6: however many entries came before in one incident, a label that a stream shows as folded
// has been named in exactly one alert.
pub fn folding_is_reported_once(
  seed: u64,
  limits: Limits,
  earlier: [List<Label>],
  labels: [Label],
) -> ProofOnly<Bool> {
  claim if succeeds { result }

  var registry = Registry.new(seed)
  shop = registry.add_service("shop", limits)
  for entry in earlier {
    // The alerts stay in step with those that are remembered, and only a label that's at its limit
    // is folding.
    invariant registry.has_reported(shop) and registry.folds_only_at_limit(shop)
    invariant Int(shop) < registry.service_count() and registry.service_name(shop) == "shop"

    _ = registry.record(shop, entry)
  }

  spec before = registry
  stream = registry.record(shop, labels)
  proof labelsets.folds_have_their_alerts(before, registry, shop, labels, stream)
  proof labelsets.overflows_for_a_reason(registry, shop, stream, labels)
  folded =
    registry.labels_of(stream).filter(label => label.value is none).map(label => Text(label.name))
  prove every name in folded {
    registry.is_folding(shop, name) and registry.has_value_alert(shop, name)
  }

  raised = registry.take_alerts()
  proof_only(every name in folded { count_value_alerts(raised, "shop", name) == 1 })
}

// Rule 6: when a limit folds an unmarked label's value, that limit's alert has been raised since
// the service last remembered none, as it does when it's new, a limit changes or a mark is lifted.
pub fn no_limit_folds_silently(
  edit registry: Registry,
  service: ServiceId,
  between: [Call],
  labels: [Label],
  name: Str,
) -> ProofOnly<Bool> {
  claim if (old registry).remembers_nothing(service) { result }

  _ = registry.take_alerts()
  for call in between {
    // Each alert that the service remembers is still waiting.
    invariant if (old registry).remembers_nothing(service) { registry.has_waiting(service) }

    if call != :take_alerts { _ = make_call(edit registry, call) }
  }

  spec before = registry
  stream = registry.record(service, labels)
  proof labelsets.recording_keeps_alerts_waiting(before, registry, service, labels, stream)
  proof labelsets.folds_have_their_alerts(before, registry, service, labels, stream)
  is_folded = registry.labels_of(stream).has(StreamLabel { name, value: none })
  if not is_folded or registry.marked_labels(service).has(name) { return proof_only(true) }

  is_at_limit = registry.value_count(service, name) == registry.limits_of(service).values_per_label
  prove stream != registry.catch_all(service)
  prove any label in labels {
    label.name == name and not registry.keeps_value(service, label)
  }

  prove if is_at_limit { registry.has_value_alert(service, name) }
  prove if (old registry).remembers_nothing(service) { registry.has_waiting(service) }
  raised = registry.take_alerts()
  sender = registry.service_name(service)
  prove if (old registry).remembers_nothing(service) and not is_at_limit {
    tells_of_stream_limit(raised, sender)
  }

  proof_only(
    if is_at_limit {
      tells_of_value_limit(raised, sender, name)
    } else {
      tells_of_stream_limit(raised, sender)
    }
  )
}

// Rules 6 and 8: however long one flood lasts, the operators are never told twice that a label has
// too many values, even by alerts of different kinds.
pub fn no_label_is_blamed_twice(
  seed: u64,
  limits: Limits,
  entries: [List<Label>],
  name: Str,
) -> ProofOnly<Bool> {
  claim if succeeds { result }

  var registry = Registry.new(seed)
  shop = registry.add_service("shop", limits)
  for entry in entries {
    // The alerts stay in step with the labels that are folding or have run away.
    invariant registry.has_reported(shop) and registry.has_reported_runaways(shop)
    invariant Int(shop) < registry.service_count() and registry.service_name(shop) == "shop"

    _ = registry.record(shop, entry)
  }

  proof labelsets.folding_is_no_runaway(registry, shop, name)
  raised = registry.take_alerts()
  proof_only(count_value_alerts(raised, "shop", name) + count_runaway_alerts(raised, name) <= 1)
}

// Rule 10: through any calls but the one that lifts it, a mark lasts and its label's value count
// never rises. The label may have been marked already, so this covers any stretch of that time.
pub fn marked_label_gains_no_value(
  edit registry: Registry,
  service: ServiceId,
  name: Str,
  between: [Call],
) -> Bool {
  claim result or lift(between, service, name)

  count = registry.value_count(service, name)
  registry.mark_label(service, name)
  _ = make_calls(edit registry, between)
  registry.marked_labels(service).has(name) and registry.value_count(service, name) <= count
}

// Rule 10: no entry goes to a stream that has a value for a marked label. The label is folded
// unless its entry goes to the catch-all, and no value alert or runaway alert names it.
pub fn marked_label_folds_quietly(
  edit registry: Registry,
  service: ServiceId,
  labels: [Label],
  label: Label,
) -> ProofOnly<Bool> {
  claim result

  if not registry.marked_labels(service).has(label.name) { return proof_only(true) }

  _ = registry.take_alerts()
  stream = registry.record(service, labels)
  shown = registry.labels_of(stream)
  has_value = shown.any(own => own.name == label.name and own.value is not none)
  is_folded = shown.has(StreamLabel { name: label.name, value: none })
  is_turned_away = stream == registry.catch_all(service)
  raised = registry.take_alerts()
  proof_only(
    not has_value
      and (is_folded or is_turned_away or not labels.has(label))
      and count_value_alerts(raised, registry.service_name(service), label.name) == 0
      and count_runaway_alerts(raised, label.name) == 0
  )
}
