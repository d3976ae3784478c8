// Lemmas for the claims on a plan.
part of changes

proof fn order_is_ignored(paths: [Audited], one: [Change], other: [Change], trust: Trust) {
  require every change in one { other.has(change) }
  require every change in other { one.has(change) }
  claim paths.count(audited => ends_safe(audited, one, trust))
    == paths.count(audited => ends_safe(audited, other, trust))

  count_same(
    paths,
    audited => ends_safe(audited, one, trust),
    audited => ends_safe(audited, other, trust),
  )
}

proof fn needs_its_change(change: Change, paths: [Audited], trust: Trust) {
  require is_called_for(change, paths), every audited in paths { audited.trust == trust }
  claim change.node.strangers_who_write(trust) == change.writers
  claim if change.node.is_sticky() {
    any audited in paths { audited.trail.end == :reached(change.node) }
  }
}
