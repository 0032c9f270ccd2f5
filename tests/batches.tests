// What the registry remembers of a batch never changes an answer.

import ../labelsets { Label, Registry, StreamLabel, batch_limit }
import ./helpers { Shorthand, limits_for, numbered_labels }

test "what's remembered of one service's batch isn't used for another's" {
  var registry = Registry.new(1)
  shop = registry.add_service("shop")
  mail = registry.add_service("mail")

  // The two services meet the same values in opposite orders.
  at_shop = ["pod=a", "pod=b"].map(line => registry.log(shop, line))
  at_mail = ["pod=b", "pod=a"].map(line => registry.log(mail, line))
  for _ in 0..batch_limit {
    expect registry.log(shop, "pod=a") == at_shop[0]
    expect registry.log(mail, "pod=a") == at_mail[1]
  }
}

// Texts that a slip in comparing could mistake for `size` letters: those that differ in one byte,
// and those with one more byte that might be taken for padding.
fn near_misses(size: Int) -> List<Text> {
  List.filled_by(size, at => "a".repeat(at) + "b" + "a".repeat(size - at - 1))
    + ["\0", " ", "a", "ÿ"].map(extra => "a".repeat(size) + extra)
}

test "a label that changes by one byte in the middle of a batch gets its own stream" {
  plain = "a".repeat(each(0, 1, 31, 32, 33, 63, 64, 65))
  is_name = each(false, true)
  var registry = Registry.new(1)
  shop = registry.add_service("shop")
  mail = registry.add_service("mail")
  for other in near_misses(plain.size) {
    labels = [plain, other].map(text => if is_name { (text, Text("-")) } else { (Text("-"), text) })
    for (first, second) in [(labels[0], labels[1]), (labels[1], labels[0])] {
      stream = registry.record(shop, [Label { name: first.0, value: first.1 }])

      // The next batch begins with a label that's known, so it's remembered.
      _ = registry.record(mail, [])
      expect registry.record(shop, [Label { name: first.0, value: first.1 }]) == stream
      changed = registry.record(shop, [Label { name: second.0, value: second.1 }])
      expect registry.labels_of(changed) == [StreamLabel { name: second.0, value: second.1[..] }]
    }
  }
}

test "a copy of a registry goes its own way, even in the middle of a batch" {
  var registry = Registry.new(1)
  shop = registry.add_service("shop")
  for _ in 0..batch_limit + 2 { _ = registry.log(shop, "a=1 b=1") }
  var twin = copy registry
  stream = registry.log(shop, "a=1 b=2")
  expect twin.log(shop, "a=2 b=1") == stream
  expect registry.show(stream) == "a=1 b=2" and twin.show(stream) == "a=2 b=1"
}

test "a raised limit makes room for a value that was folded, even in the middle of a batch" {
  var registry = Registry.new(1)
  shop = registry.add_service("shop", limits_for(1, 10))
  _ = registry.log(shop, "pod=a")
  for _ in 0..batch_limit + 2 { expect registry.log_all(shop, ["pod=b"]) == [2] }
  registry.set_limits(shop, limits_for(2, 10))
  expect registry.log_all(shop, ["pod=b", "pod=c", "pod=b", "pod=a"]) == [3, 2, 3, 1]
  expect registry.problems() == [:too_many_values("pod", 1), :too_many_values("pod", 2)]
}

test "marking folds a value even in the middle of a batch, however it's looked up" {
  var registry = Registry.new(1)
  shop = registry.add_service("shop")
  line = "pod={"a".repeat(each(1, 100))} {numbered_labels(each(0, 40, 130))}"
  for _ in 0..batch_limit + 2 { expect registry.log_all(shop, [line]) == [1] }
  registry.mark_label(shop, "pod")
  expect registry.log_all(shop, [line, line]) == [2, 2]
}

test "lifting a mark makes room for a value that was folded, even in the middle of a batch" {
  var registry = Registry.new(1)
  shop = registry.add_service("shop")
  registry.mark_label(shop, "pod")
  for _ in 0..batch_limit + 2 { expect registry.log_all(shop, ["pod=a"]) == [1] }
  registry.lift_mark(shop, "pod")
  expect registry.log_all(shop, ["pod=a"]) == [2]
}
