// Decides which stars to leave out, because their patch is crowded or they're too faint to see.

import ./sky { Magnitude }

// A square of the printed disc.
pub data Patch { column: Int, row: Int }

// How many stars a patch holds.
pub type Limit = Int where it >= 1, "has to be at least 1"

// All that thinning knows of a star. `star` is its index in the sky's list.
pub data Candidate { star: Int, patch: Patch, magnitude: Magnitude, is_in_figure: Bool }

pub data Thinned { kept: List<Candidate>, removed: List<Candidate> }

// Keeps each patch's `limit` brightest stars, and all the stars of figures. Of two that are equally
// bright, the earlier one wins. Both lists come out brightest first.
pub fn thin(candidates: [Candidate], limit: Limit) -> Thinned {
  // Each star ends up in just one of the lists.
  claim is_permutation(result.kept + result.removed, candidates)

  // No figure loses a star.
  claim every gone in result.removed { not gone.is_in_figure }

  // A fainter star never stays in place of a brighter one, unless a figure needs it.
  claim every gone in result.removed {
    every stays in result.kept {
      if stays.patch == gone.patch and not stays.is_in_figure { stays.magnitude <= gone.magnitude }
    }
  }

  // A star only goes if its patch is left full of stars that are at least as bright.
  claim every gone in result.removed {
    result.kept.count(stays => stays.patch == gone.patch and stays.magnitude <= gone.magnitude)
      >= limit
  }

  // No patch keeps more than the limit, not counting the stars of figures.
  claim every patch: Patch {
    result.kept.count(stays => stays.patch == patch and not stays.is_in_figure) <= limit
  }

  var ranked = copy candidates
  ranked.sort_by_int(candidate => candidate.magnitude)

  var kept = List<Candidate>(), removed = List<Candidate>(), kept_by_patch = Map<Patch, Int>()
  for at, candidate in ranked {
    invariant is_permutation(kept + removed, ranked[..at])
    invariant every later in at..ranked.size {
      every stays in kept { stays.magnitude <= ranked[later].magnitude }
    }

    invariant every patch: Patch {
      (kept_by_patch.get(patch) else 0) == kept.count(stays => stays.patch == patch)
        and kept.count(stays => stays.patch == patch and not stays.is_in_figure) <= limit
    }

    invariant every gone in removed {
      kept.count(stays => stays.patch == gone.patch and stays.magnitude <= gone.magnitude) >= limit
    }

    invariant every gone in removed {
      every stays in kept {
        if stays.patch == gone.patch and not stays.is_in_figure {
          stays.magnitude <= gone.magnitude
        }
      }
    }

    if candidate.is_in_figure or (kept_by_patch.get(candidate.patch) else 0) < limit {
      kept.push(candidate)
      kept_by_patch.increment(candidate.patch)
    } else {
      removed.push(candidate)
    }
  }

  Thinned { kept, removed }
}

// Keeps the stars of magnitude `faintest` or brighter, and all the stars of figures, in order.
pub fn drop_faint(stars: [Candidate], faintest: Magnitude) -> List<Candidate> {
  // Just those stars stay, and none is repeated.
  claim every star in result {
    stars.has(star) and (star.magnitude <= faintest or star.is_in_figure)
  }

  claim every star in stars {
    if star.magnitude <= faintest or star.is_in_figure { result.has(star) }
  }

  claim if stars.all_distinct(star => star.star) { result.all_distinct(star => star.star) }

  // No patch gets more crowded.
  claim every patch: Patch {
    result.count(stays => stays.patch == patch and not stays.is_in_figure)
      <= stars.count(stays => stays.patch == patch and not stays.is_in_figure)
  }

  // A patch that was full of bright enough stars still is.
  claim every patch: Patch {
    every magnitude: Magnitude {
      if magnitude <= faintest {
        result.count(stays => stays.patch == patch and stays.magnitude <= magnitude)
          == stars.count(stays => stays.patch == patch and stays.magnitude <= magnitude)
      }
    }
  }

  stars.filter(star => star.magnitude <= faintest or star.is_in_figure)
}
