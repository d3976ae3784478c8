// Lemmas for the claims on a plan.
part of changes

proof fn order_is_ignored(paths: [Audited], one: [Change], other: [Change], trust: Trust) {
  require every change in one { other.has(change) }
  require every change in other { one.has(change) }
  claim paths.count(audited => ends_safe(audited, one, trust))
    == paths.count(audited => ends_safe(audited, other, trust))

  count_same(
    paths,
    audited => ends_safe(audited, one, trust),
    audited => ends_safe(audited, other, trust),
  )
}
