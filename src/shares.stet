// Decides which containers are split, and so what each entry adds to its list's total.
import ./inventory { Inventory }
import ./spec/rules
import ./surveying { Survey }
import ./weight { Grams, Total }

// Whether a weighed container that holds things for other lists counts whole, or may be split.
pub type Mode = whole | split

// How an entry's weight enters the totals.
pub type Share =
  | counted(Grams)  // Its gross weight if it has one, or else its own.
  | rest(Grams)     // It's split, and this is its gross weight less what its contents weigh.
  | missing
  | weighed_with(Size)  // The container whose gross weight, or whose rest, includes it.

pub fn Share.total(self) -> Total {
  match self {
    :counted(grams) | :rest(grams) => Total { grams }
    :missing => Total { missing: 1 }
    :weighed_with(_) => Total {}
  }
}

pub spec fn is_share_of(load: Inventory, mode: Mode, at: Int, share: Share) -> Bool {
  entry = load.entries.get(at) else return false
  match share {
    :counted(grams) => not rules.is_included(load, mode, at)
      and not rules.is_split(load, mode, at)
      and (entry.gross else entry.own) == grams
    :rest(grams) => rules.is_split(load, mode, at) and grams == rules.rest(load, at)
    :missing => not rules.is_in_gross(load, at) and entry.gross is none and entry.own is none
    :weighed_with(weighed) => rules.is_included(load, mode, at)
      and weighed == rules.counted_as(load, mode, at)
      and rules.is_weighed_with(load, mode, at, weighed)
  }
}

pub spec fn are_shares_of(load: Inventory, mode: Mode, found: [Share]) -> Bool {
  found.size == load.entries.size
    and every at, share in found { is_share_of(load, mode, at, share) }
}

// The weighed container, if any, that decides how something inside it is counted.
type Cover =
  | unweighed
  | whole(Size)  // The outermost one that stays whole.
  | split(Size)  // The nearest one, if they're all split.

// Whether `cover` is right for an entry, given the containers around it.
spec fn is_cover_of(load: Inventory, mode: Mode, at: Int, cover: Cover) -> Bool {
  match cover {
    :unweighed => not rules.is_in_gross(load, at)
    :whole(weighed) => rules.is_in_whole(load, mode, at)
      and weighed == rules.counted_as(load, mode, at)
      and rules.is_weighed_with(load, mode, at, weighed)
    :split(weighed) => rules.is_in_gross(load, at)
      and not rules.is_in_whole(load, mode, at)
      and rules.is_weighed_with(load, mode, at, weighed)
  }
}

// Divides the load's weight among its entries.
pub fn find(survey: Survey, mode: Mode) -> List<Share> {
  claim are_shares_of(survey.load, mode, result)

  // Whoever follows "in line N" finds a weight that's counted there.
  claim every share in result {
    if share is :weighed_with(weighed) { result.get(weighed) is some(:counted(_) | :rest(_)) }
  }

  // For each entry, `covers` has the cover of what's directly in it.
  var found = List<Share>(), covers = List<Cover>()
  for at, entry in survey.load.entries {
    invariant every done, share in found { is_share_of(survey.load, mode, done, share) }
    invariant every inner, each in survey.load.entries {
      if each.container is some(outer) and outer < at {
        is_cover_of(survey.load, mode, inner, covers[outer])
      }
    }

    cover: Cover = if entry.container is some(outer) { covers[outer] } else { :unweighed }
    share: Share = match (cover, entry.gross else entry.own) {
      (:whole(weighed), _) | (:split(weighed), none) => :weighed_with(weighed)
      (:unweighed, none) => :missing
      (_, some(grams)) => if rest_of(survey, mode, at) is some(rest) {
        :rest(rest)
      } else {
        :counted(grams)
      }
    }

    found.push(share)
    covers.push(match share {
      :rest(_) => :split(at)
      :counted(_) if entry.gross is not none => :whole(at)
      else => cover
    })
  }

  found
}

// Returns what a container counts if it's split, or none if it can't be, whatever it's in.
fn rest_of(survey: Survey, mode: Mode, at: Size) -> Grams? {
  claim (result is not none) == rules.can_split(survey.load, mode, at)
  claim if result is some(grams) { grams == rules.rest(survey.load, at) }

  entry = survey.load.entries[at]
  gross = try entry.gross
  if mode == :whole or not survey.is_mixed[at] or survey.is_too_light(at) { return none }

  contents = survey.recorded_parts[at] - (entry.own else 0)
  Int(gross - contents)
}
