// Why the search finds the cheapest mix. None of this is compiled.
//
// Each set that's one extra larger than a kept one is either waiting or can be ignored
// (`has_listed`). When nothing is left waiting, adding any pack to a set that can be ignored gives
// another (`ignores_larger`). Every mix is built that way from the empty set, so none is cheaper
// than the best kept set with filler (`finishes`).
part of mix_search

// ## Standing in

// Whether `money` buys at least `size` in whole packs of filler.
spec fn buys(filler: Pack, money: Int, size: Int) -> Bool {
  opaque
  filler.price >= 1 and money >= 0 and money / filler.price * filler.size >= size
}

// Whether one of `sets`, topped up with filler, gets at least `size` for at most `price`.
spec fn has_stand_in(sets: [Pack], filler: Pack, size: Int, price: Int) -> Bool {
  buys(filler, price, size) or any set in sets { buys(filler, price - set.price, size - set.size) }
}

// What's left of a set's size, less all the filler that its price would buy.
spec fn size_over_filler(set: Pack, filler: Pack) -> Int {
  set.size - set.price / max(filler.price, 1) * filler.size
}

// Each extra is one of the packs, and the extras can stand in for all the others.
spec fn are_extras_of(extras: [Extra], packs: [Pack], filler: Pack) -> Bool {
  (every extra in extras {
    extra.at < packs.size
      and extra.pack == packs[extra.at]
      and extra.premium == premium(extra.pack, filler)
  })
    and every pack in packs {
      buys(filler, pack.price, pack.size) or any extra in extras {
        buys(filler, pack.price - extra.pack.price, pack.size - extra.pack.size)
      }
    }
}

spec fn is_in_order_of_premium(extras: [Extra]) -> Bool {
  every j in 0..extras.size {
    every i in 0..j { extras[i].premium <= extras[j].premium }
  }
}

spec fn premium(pack: Pack, filler: Pack) -> Int {
  pack.price * filler.size - pack.size * filler.price
}

proof fn buys_both(filler: Pack, money: Int, size: Int, more_money: Int, more_size: Int) {
  require buys(filler, money, size), buys(filler, more_money, more_size)
  claim buys(filler, money + more_money, size + more_size)

  prove (money + more_money) / filler.price >= money / filler.price + more_money / filler.price
}

// ## Ruling out

// Whether `budget` is too little for `size`, even at the filler's price per unit.
spec fn is_beyond(filler: Pack, budget: Int, size: Int) -> Bool {
  opaque
  budget < 0 or budget * filler.size < size * filler.price
}

// What the search knows at some moment. `budget` is a cent less than the best price so far.
spec data Known { filler: Pack, kept: List<ExtraSet>, needed: Int, budget: Int }

// Whether the search can ignore a set of this size and price, because it can't lead to a saving or
// because a kept set stands in for it.
spec fn Known.can_ignore(self, size: Int, price: Int) -> Bool {
  is_beyond(@filler, @budget - price, @needed - size)
    or any set in @kept { buys(@filler, price - set.price, size - set.size) }
}

// If a set can be ignored, so can any that it stands in for.
proof fn ignores_worse(known: Known, size: Int, price: Int, other_size: Int, other_price: Int) {
  require known.can_ignore(size, price), buys(known.filler, other_price - price, other_size - size)
  claim known.can_ignore(other_size, other_price)

  spec (filler, spent, got) = (known.filler, other_price - price, other_size - size)
  if not is_beyond(filler, known.budget - price, known.needed - size) {
    prove every set in known.kept {
      if buys(filler, price - set.price, size - set.size) {
        buys(filler, other_price - set.price, other_size - set.size)
      }
    } by {
      buys_both(filler, price - set.price, size - set.size, spent, got)
    }
  }
}

// ## The sets

// Whether a set is what its `parent` and `last` say it is.
spec fn is_built_on(set: ExtraSet, kept: [ExtraSet], extras: [Extra]) -> Bool {
  set.parent < kept.size
    and 0 <= set.last < extras.size
    and set.size == kept[set.parent].size + extras[set.last].pack.size
    and set.price == kept[set.parent].price + extras[set.last].pack.price
}

spec fn is_empty_set(set: ExtraSet, extras: [Extra]) -> Bool {
  set.size == 0 and set.price == 0 and set.last == extras.size - 1
}

// The first set is empty, and each other is built on an earlier one.
spec fn is_tree(kept: [ExtraSet], extras: [Extra]) -> Bool {
  every at in 0..kept.size {
    kept[at].size >= 0
      and kept[at].price >= 0
      and if at == 0 {
        is_empty_set(kept[at], extras)
      } else {
        kept[at].parent < at and is_built_on(kept[at], kept, extras)
      }
  }
}

// What a set costs once it's topped up with filler.
spec fn topped_up(set: ExtraSet, filler: Pack, needed: Int) -> Int {
  opaque
  max(needed - set.size, 0).ceil_div(filler.size) * filler.price + set.price
}

// Whether each set that the search would list from a kept one can be ignored.
spec fn Known.is_finished(self, extras: [Extra]) -> Bool {
  @kept.size >= 1
    and is_tree(@kept, extras)
    and (every extra in extras { premium(extra.pack, @filler) >= 0 })
    and every at in 0..@kept.size {
      every last in 0..extras.size {
        if last <= @kept[at].last {
          @can_ignore(
            @kept[at].size + extras[last].pack.size,
            @kept[at].price + extras[last].pack.price,
          )
        }
      }
    }
}

// The search only adds extras up to a set's last, but any other is covered too. Add it to the set's
// parent, go to whichever set stands in for that, and put the last one back.
proof fn ignores_any_order(known: Known, extras: [Extra], at: Int, added: Int) {
  require known.is_finished(extras), 0 <= at < known.kept.size, 0 <= added < extras.size
  decreases (added, at)
  claim known.can_ignore(
    known.kept[at].size + extras[added].pack.size,
    known.kept[at].price + extras[added].pack.price,
  )

  spec (set, filler) = (known.kept[at], known.filler)
  if added > set.last {
    spec last = extras[set.last].pack
    spec size = known.kept[set.parent].size + extras[added].pack.size
    spec price = known.kept[set.parent].price + extras[added].pack.price
    ignores_any_order(known, extras, set.parent, added)
    if known.kept.find_where(other => buys(filler, price - other.price, size - other.size))
        is some(found) {
      spec other = known.kept[found]
      ignores_any_order(known, extras, found, set.last)
      ignores_worse(
        known,
        other.size + last.size,
        other.price + last.price,
        size + last.size,
        price + last.price,
      )
    }
  }
}

// So a set that can be ignored still can be with any one more pack.
proof fn ignores_larger(
  known: Known,
  extras: [Extra],
  packs: [Pack],
  size: Int,
  price: Int,
  pack: Pack,
) {
  require known.is_finished(extras), are_extras_of(extras, packs, known.filler)
  require known.can_ignore(size, price), packs.has(pack)
  claim known.can_ignore(size + pack.size, price + pack.price)

  spec filler = known.filler
  if extras.find_where(
    extra => buys(filler, pack.price - extra.pack.price, pack.size - extra.pack.size)
  ) is some(added) {
    spec extra = extras[added].pack
    if known.kept.find_where(set => buys(filler, price - set.price, size - set.size)) is some(at) {
      ignores_any_order(known, extras, at, added)
    }

    ignores_worse(
      known,
      size + extra.size,
      price + extra.price,
      size + pack.size,
      price + pack.price,
    )
  }
}

// So whatever is added to such a set, it's over the budget by the time that it holds enough.
proof fn saves_nothing(
  known: Known,
  extras: [Extra],
  packs: [Pack],
  from: Int,
  size: Int,
  price: Int,
) {
  require known.is_finished(extras), are_extras_of(extras, packs, known.filler)
  require every set in known.kept { topped_up(set, known.filler, known.needed) > known.budget }
  require 0 <= from <= packs.size, known.can_ignore(size, price)
  decreases (packs.size - from, max(known.needed - size, 0))
  claim not can_buy(packs[from..], known.needed - size, known.budget - price)

  if size < known.needed and from < packs.size {
    spec pack = packs[from]
    saves_nothing(known, extras, packs, from + 1, size, price)
    ignores_larger(known, extras, packs, size, price, pack)
    saves_nothing(known, extras, packs, from, size + pack.size, price + pack.price)
  }
}

// ## The queue

spec fn is_waiting(waiting: [Entry<Int, ExtraSet>], size: Int, price: Int) -> Bool {
  any entry in waiting { entry.key == price and entry.value.size >= size }
}

// Each waiting set is built on a kept one, is filed under its own price, and costs over `price`.
spec fn is_queue(
  waiting: [Entry<Int, ExtraSet>],
  kept: [ExtraSet],
  extras: [Extra],
  price: Int,
) -> Bool {
  every entry in waiting {
    entry.key > price and entry.key == entry.value.price and is_built_on(entry.value, kept, extras)
  }
}

// Each set that was waiting still is, or a larger one at its price is.
spec fn loses_none(was: [Entry<Int, ExtraSet>], now: [Entry<Int, ExtraSet>]) -> Bool {
  every entry in was { is_waiting(now, entry.value.size, entry.key) }
}

// Whether each set that's built on one of the first `count` kept ones is waiting or can be ignored.
spec fn Known.has_listed(
  self,
  waiting: [Entry<Int, ExtraSet>],
  extras: [Extra],
  count: Int,
) -> Bool {
  every at in 0..min(count, @kept.size) {
    every last in 0..extras.size {
      if last <= @kept[at].last {
        @can_ignore(
          @kept[at].size + extras[last].pack.size,
          @kept[at].price + extras[last].pack.price,
        )
          or is_waiting(
            waiting,
            @kept[at].size + extras[last].pack.size,
            @kept[at].price + extras[last].pack.price,
          )
      }
    }
  }
}

// The search only ever keeps more sets and lowers its budget.
spec fn Known.follows(self, before: Known) -> Bool {
  @filler == before.filler
    and @filler.price >= 1
    and @needed == before.needed
    and @budget <= before.budget
    and before.kept.size <= @kept.size
    and every at in 0..before.kept.size { @kept[at] == before.kept[at] }
}

proof fn stays_handled(
  before: Known,
  was: [Entry<Int, ExtraSet>],
  after: Known,
  now: [Entry<Int, ExtraSet>],
  size: Int,
  price: Int,
) {
  require after.follows(before), before.can_ignore(size, price) or is_waiting(was, size, price)
  require every entry in was {
    after.can_ignore(entry.value.size, entry.key) or is_waiting(now, entry.value.size, entry.key)
  }

  claim after.can_ignore(size, price) or is_waiting(now, size, price)
}

// Nothing is lost as long as a set only leaves the queue for a larger one, or when it can be
// ignored.
proof fn stays_listed(
  before: Known,
  was: [Entry<Int, ExtraSet>],
  after: Known,
  now: [Entry<Int, ExtraSet>],
  extras: [Extra],
  count: Int,
) {
  require after.follows(before), count <= before.kept.size, before.has_listed(was, extras, count)
  require every entry in was {
    after.can_ignore(entry.value.size, entry.key) or is_waiting(now, entry.value.size, entry.key)
  }

  claim after.has_listed(now, extras, count)

  prove every at in 0..count {
    every last in 0..extras.size {
      if last <= before.kept[at].last {
        after.can_ignore(
          before.kept[at].size + extras[last].pack.size,
          before.kept[at].price + extras[last].pack.price,
        )
          or is_waiting(
            now,
            before.kept[at].size + extras[last].pack.size,
            before.kept[at].price + extras[last].pack.price,
          )
      }
    }
  } by {
    stays_handled(
      before,
      was,
      after,
      now,
      before.kept[at].size + extras[last].pack.size,
      before.kept[at].price + extras[last].pack.price,
    )
  }
}

// An extra whose premium is over the room can't lead to a saving.
proof fn newest_is_listed(
  known: Known,
  waiting: [Entry<Int, ExtraSet>],
  extras: [Extra],
  room: Int,
) {
  require known.kept.size >= 1, known.has_listed(waiting, extras, known.kept.size - 1)

  spec set = known.kept[known.kept.size - 1]

  require known.budget < topped_up(set, known.filler, known.needed)
  require room
    == (known.budget - set.price) * known.filler.size
      - max(known.needed - set.size, 0) * known.filler.price
  require every extra in extras {
    extra.premium == premium(extra.pack, known.filler) and extra.premium >= 0
  }

  require every last in 0..extras.size {
    if last <= set.last and extras[last].premium <= room {
      is_waiting(waiting, set.size + extras[last].pack.size, set.price + extras[last].pack.price)
    }
  }

  claim known.has_listed(waiting, extras, known.kept.size)
}

proof fn stays_listed_after_pop(
  before: Known,
  was: [Entry<Int, ExtraSet>],
  after: Known,
  now: [Entry<Int, ExtraSet>],
  extras: [Extra],
  added: [Pack],
) {
  require after.follows(before), before.has_listed(was, extras, before.kept.size)
  require after.kept.size >= 1, after.kept[0].size == 0, after.kept[0].price == 0
  require every set in added {
    any kept in after.kept { kept.size == set.size and kept.price == set.price }
  }

  require every entry in was {
    entry.key > after.budget
      or has_stand_in(added, after.filler, entry.value.size, entry.key)
      or now.has(entry)
  }

  claim after.has_listed(now, extras, before.kept.size)

  stays_listed(before, was, after, now, extras, before.kept.size)
}

// Once the queue is empty, no mix is within the budget.
proof fn finishes(known: Known, extras: [Extra], packs: [Pack]) {
  require known.filler.price >= 1, known.kept.size >= 1, is_tree(known.kept, extras)
  require known.has_listed([], extras, known.kept.size), are_extras_of(extras, packs, known.filler)
  require every extra in extras { premium(extra.pack, known.filler) >= 0 }
  require every set in known.kept { topped_up(set, known.filler, known.needed) > known.budget }
  claim not can_buy(packs, known.needed, known.budget)

  prove known.kept[0].size == 0 and known.kept[0].price == 0

  saves_nothing(known, extras, packs, 0, 0, 0)
}
