// Searches the matching rolls for a group that's close together, to the sample and to the previous
// delivery. This is only a preference: no rule depends on how good the group is.
import ./color { Color, Squared, Tolerance, squared_difference }
import ./names { Code }
import ./rolls { Meters, Rolls }

// The search starts from each roll in turn, or from an even selection if there are more than this.
const max_starts = 200

// What a group of rolls should look like.
pub data Target { sample: Color, previous: List<Color>, tolerance: Tolerance }

// The largest differences in a group. Adding a roll never makes any of them smaller.
data Fit { between_rolls: Squared, from_sample: Squared, from_previous: Squared }

fn Fit.joined(self, other: Fit) -> Fit {
  Fit {
    between_rolls: max(@between_rolls, other.between_rolls),
    from_sample: max(@from_sample, other.from_sample),
    from_previous: max(@from_previous, other.from_previous),
  }
}

fn Fit.total(self) -> Int { @between_rolls + @from_sample + @from_previous }

// Lower is better. A group whose rolls are within tolerance of one another beats any other. Adding
// up squares favors a shade halfway from the previous delivery back to the sample.
fn Fit.rank(self, tolerance: Tolerance) -> (Bool, Int) {
  (@between_rolls > tolerance.units * tolerance.units, @total())
}

// `fit.between_rolls` is this roll's largest difference from the group that's being grown.
data Candidate { code: read Code, color: Color, length: Meters, fit: Fit }

data Group { codes: List<Code>, length: Meters, fit: Fit }

// Returns the codes of a close group that covers `wanted`, in the order that they joined it, or no
// codes if the rolls don't cover it.
pub fn closest_group(rolls: Rolls, target: Target, wanted: Meters) -> List<Code> {
  var candidates = List<Candidate>()
  for code, roll in rolls {
    fit = Fit {
      between_rolls: 0,
      from_sample: squared_difference(roll.color, target.sample),
      from_previous: target.previous.map(color => squared_difference(roll.color, color)).max()
        else 0,
    }

    candidates.push(Candidate { code, color: roll.color, length: roll.length, fit })
  }

  candidates.sort_by(candidate => (candidate.fit.total(), candidate.length))

  var best: Group? = none
  for start in 0..candidates.size by max(candidates.size.ceil_div(max_starts), 1) {
    group = grow(candidates, start, wanted, target.tolerance, best?.fit) else continue
    if best is some(rival) and not group.beats(rival, target.tolerance) { continue }
    best = group
  }

  best?.codes else []
}

fn Group.beats(self, rival: Group, tolerance: Tolerance) -> Bool {
  (@fit.rank(tolerance), @length) < (rival.fit.rank(tolerance), rival.length)
}

// Starts with one roll, and keeps adding the one that harms the fit least until `wanted` is
// covered. Returns none if it can't get there without fitting worse than `rival`.
fn grow(
  candidates: [Candidate],
  start: Size,
  wanted: Meters,
  tolerance: Tolerance,
  rival: Fit?,
) -> Group? {
  var rest = copy candidates, next = start
  var group = Group { codes: [], length: 0, fit: candidates[start].fit }
  loop {
    added = rest.swap_remove(next)
    group.codes.push(added.code)
    group.length += added.length
    group.fit = group.fit.joined(added.fit)
    if rival is some(fit) and group.fit.rank(tolerance) > fit.rank(tolerance) { return none }
    if group.length >= wanted { return group }

    for edit other in rest {
      other.fit.between_rolls =
        max(other.fit.between_rolls, squared_difference(other.color, added.color))
    }

    next = try rest.find_min_by(
      other => (
        group.fit.joined(other.fit).rank(tolerance),
        other.fit.total(),
        length_rank(other.length, wanted - group.length),
      )
    )
  }
}

// Breaks a tie in color. The longest roll that isn't too long comes first, and then the shortest
// that is.
fn length_rank(length: Meters, needed: Meters) -> (Bool, Meters) {
  (length > needed, (length - needed).abs())
}
