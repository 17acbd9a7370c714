// The lemmas that show that an average is within its joint's range.
part of history

proof fn area_scales(joint: Joint, area: Int, width: Int, factor: Int) {
  require fits_range(joint, area, width) and factor > 0
  claim fits_range(joint, area * factor, width * factor)
}

// The areas at the two ends are fractions, and the one between them is whole.
proof fn ends_add(
  joint: Joint,
  before: Fraction,
  width_before: Int,
  after: Fraction,
  width_after: Int,
  between: Int,
  width: Int,
) {
  require before.denominator > 0 and after.denominator > 0
  require fits_range(joint, before.numerator, width_before * before.denominator)
  require fits_range(joint, after.numerator, width_after * after.denominator)
  require fits_range(joint, between, width - width_before - width_after)
  claim fits_range(
    joint,
    before.numerator * after.denominator
      + after.numerator * before.denominator
      + between * (before.denominator * after.denominator),
    width * (before.denominator * after.denominator),
  )

  // Each of the three still fits once it's put over the common denominator.
  area_scales(joint, before.numerator, width_before * before.denominator, after.denominator)
  area_scales(joint, after.numerator, width_after * after.denominator, before.denominator)
  area_scales(
    joint,
    between,
    width - width_before - width_after,
    before.denominator * after.denominator,
  )
}
