// The rules about several calls, each as a function that makes them. This file is only here for its
// proofs, and the package's users can't import it.

import ./labelsets { Label, Limits, Registry, ServiceId, StreamId }
import ./tables/entries { same_labels }

// Everything that can change a registry.
pub type Call = add_service(Text, Limits) | record(ServiceId, List<Label>) | take_alerts

fn make_calls(edit registry: Registry, calls: [Call]) {
  claim registry.keeps_homes(old registry)

  for call in calls {
    invariant registry.keeps_homes(old registry)

    match call {
      :add_service(name, limits) => _ = registry.add_service(name, limits) catch _ { continue }
      :record(service, labels) => _ = registry.record(service, labels)
      :take_alerts => _ = registry.take_alerts()
    }
  }
}

// Rules 1 and 2: the same labels get the same number, in any order, whatever happens in between.
pub fn number_is_kept(
  edit registry: Registry,
  service: ServiceId,
  labels: [Label],
  between: [Call],
  reordered: [Label],
) -> Bool {
  claim if same_labels(labels, reordered) { result }

  first = registry.record(service, labels)
  make_calls(edit registry, between)
  spec before = registry
  second = registry.record(service, reordered)
  prove before.is_home(service, first, labels)
  prove registry.is_home(service, first, labels)
  proof labelsets.has_one_home(registry, service, first, labels, second, reordered)
  first == second
}
