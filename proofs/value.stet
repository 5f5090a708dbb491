// Why values that are the same have the same digest.

part of value

pub proof fn same_values_share_a_digest(left: Value, right: Value, reach: Int) {
  require are_same(left, right)
  claim digest(left, reach) == digest(right, reach)

  match (left, right) {
    (:text(a), :text(b)) => prove a == b
    (:int(a), :float(b)) => prove whole_of(b) == a
    (:float(a), :int(b)) => prove whole_of(a) == b
    (:float(a), :float(b)) => {
      prove whole_of(a) == whole_of(b)
      prove if whole_of(a) is none { a.bits() == b.bits() }
    }
    (:list(a), :list(b)) if a.size <= reach => {
      prove every at, item in a { digest(item, reach - 1) == digest(b[at], reach - 1) } by {
        same_values_share_a_digest(item, b[at], reach - 1)
      }

      prove a.map(item => digest(item, reach - 1)) == b.map(item => digest(item, reach - 1))
    }
    (:record(a), :record(b)) if a.size <= reach => {
      prove every name, member in a { digest(member, reach - 1) == digest(b[name], reach - 1) } by {
        same_values_share_a_digest(member, b[name], reach - 1)
      }

      have_the_same_names(a, b)
      prove a.keys().sorted().map(name => xxh.xxh64(name, digest(a[name], reach - 1)))
        == b.keys().sorted().map(name => xxh.xxh64(name, digest(b[name], reach - 1)))
    }
    else => {}
  }
}

proof fn have_the_same_names(a: Map<Text, Value>, b: Map<Text, Value>) {
  require a.size == b.size, every name, _ in a { b.has(name) }
  claim a.keys().sorted() == b.keys().sorted()

  pigeonhole(a.keys(), name => name, b.keys())
  prove is_permutation(a.keys(), b.keys())
}
