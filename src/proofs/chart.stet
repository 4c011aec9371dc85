// Carries what thinning proves about the stars that it keeps over to their dots.
part of chart

spec fn stands_for(dot: Dot, kept: Candidate, figures: [sky.Figure]) -> Bool {
  square_of(dot.point) == kept.patch
    and dot.magnitude == kept.magnitude
    and is_in_figure(dot.star, figures) == kept.is_in_figure
}

proof fn counts_carry_over(dots: [Dot], kept: [Candidate], figures: [sky.Figure]) {
  require dots.size == kept.size, every at, dot in dots { stands_for(dot, kept[at], figures) }

  claim every patch: Patch {
    every magnitude: Magnitude {
      dots.count(dot => square_of(dot.point) == patch and dot.magnitude <= magnitude)
        == kept.count(stays => stays.patch == patch and stays.magnitude <= magnitude)
    }
  }

  claim every patch: Patch {
    dots.count(dot => square_of(dot.point) == patch and not is_in_figure(dot.star, figures))
      == kept.count(stays => stays.patch == patch and not stays.is_in_figure)
  }

  if dots.size > 0 {
    counts_carry_over(dots[..dots.size - 1], kept[..kept.size - 1], figures)
  }
}
