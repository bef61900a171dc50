// Proves that a relationship and its equation are true of the same values.
part of relationships

proof fn one_more_group(
  groups: [Group],
  group: Group,
  subgroups: [Subgroup],
  at: Int,
  world: World,
  point: Point,
  scale: Int,
) {
  require 0 <= at < subgroups.size, sums_match(groups, subgroups, at, world, point, scale)
  require world.of(subgroups[at].rate).is_quotient(point.numerator(group.rate), scale)
  require world.of(subgroups[at].size).equals(Ratio.whole(group.size.value()))
  claim sums_match(groups + [group], subgroups, at + 1, world, point, scale)

  spec rate = world.of(subgroups[at].rate)
  spec size = world.of(subgroups[at].size)
  ratio.numerator_scales(rate, point.numerator(group.rate), size, group.size.value(), scale)
}

proof fn products_compare(a: Ratio, m: Int, factor: Ratio, k: Int, b: Ratio, n: Int, scale: Int) {
  require a.is_quotient(m, scale), factor.equals(Ratio.whole(k)), b.is_quotient(n, scale)
  claim a.times(factor).equals(b) == (k * m == n)

  ratio.numerators_compare(a.times(factor), k * m, b, n, scale)
}
