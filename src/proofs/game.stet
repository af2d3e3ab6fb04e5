part of game

// Together, a keeper's alternatives may be more than their purse. That's safe as only one can win.
proof fn pays_at_most_once(load: [Bid], keeper: Keeper, purse: Int) {
  require every i, a in load {
    every j, b in load { i == j or a.keeper != b.keeper }
  }

  require purse >= 0,
    every bid in load {
      if bid.keeper == keeper { bid.price <= purse }
    }

  claim spent(load, keeper) <= purse
}

proof fn at_most_one<T: Exact>(items: [T], amount: fn(T) -> Int) {
  require every item in items { amount(item) <= 1 }
  require every i, a in items {
    every j, b in items { i == j or amount(a) <= 0 or amount(b) <= 0 }
  }

  claim items.sum(amount) <= 1
}

proof fn is_in_one_family(setting: Island, name: Text) {
  claim every stay in setting.stays { families.namesakes(stay.family.elephants, name) <= 1 }
  claim every a in setting.stays {
    every b in setting.stays {
      a == b
        or families.namesakes(a.family.elephants, name) == 0
        or families.namesakes(b.family.elephants, name) == 0
    }
  }

  prove island.appearances(setting.stays, name) <= 1
}

proof fn items_differ(group: [Family], i: Int, j: Int) {
  require has_no_repeats(group), 0 <= i < j < group.size
  claim group[i] != group[j]
}

proof fn is_in_a_group_once(group: [Family], setting: Island, name: Text) {
  require has_no_repeats(group), setting.has_families(group)
  claim group.sum(family => families.namesakes(family.elephants, name)) <= 1

  is_in_one_family(setting, name)
  prove every j in 0..group.size {
    every i in 0..j { group[i] != group[j] }
  } by {
    items_differ(group, i, j)
  }

  at_most_one(group, family => families.namesakes(family.elephants, name))
}

// A keeper wins at most one group on a flight, so that's all that their camp gains.
proof fn camp_gains_the_group(won: [Bid], load: [Bid], win: Bid) {
  require load.has(win)
  require every i, a in load {
    every j, b in load { i == j or a.keeper != b.keeper }
  }

  claim rescued(won + load, win.keeper) == rescued(won, win.keeper) + win.group

  spec at = load.find(win) else 0
  prove load[..at].filter(bid => bid.keeper == win.keeper) == []
  prove load[at + 1..].filter(bid => bid.keeper == win.keeper) == []
}

// Of the families that would be waiting after `won`, those in `load` are gone after that too.
proof fn flown_are_gone(stays: [Stay], seen: Game, after: Game, load: [Bid]) {
  require after.flights_flown == seen.flights_flown, after.won == seen.won + load
  claim stays.filter(stay => after.is_waiting(stay)).map(stay => stay.family)
    == stays
      .filter(stay => seen.is_waiting(stay))
      .map(stay => stay.family)
      .filter(family => every bid in load { not bid.group.has(family) })

  if stays.size > 0 { flown_are_gone(stays[..stays.size - 1], seen, after, load) }
}

// No family is on the shore twice, so none is twice in a group that's picked from it.
proof fn has_each_family_once(state: Game, group: [Family]) {
  require state.is_a_group(group)
  claim has_no_repeats(group)

  prove has_no_repeats(state.shore())
}
