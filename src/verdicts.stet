// Sorts keys into used, possibly used and unused, by searching outward from the lookups.
import graph
import ./index { Index }
import ./keys { CatalogKey }
import ./pattern { Pattern, Query }

pub data Verdicts {
  used: List<Text>,
  possibly_used: List<Text>,
  unused: List<Text>,
  // For each key that isn't unused, the position of the first lookup that leads to it.
  kept_by: Map<Text, Int>,
}

// A lookup is a node too, so that one which is written many times is only matched once.
type Node = lookup(Query) | key(Text)

// Each node that was found, with the position of the one that the search set out from.
type Reached = Map<Node, Int>

// Whether `to` is an include of a message that `from` can reach, with the context of `from`.
spec fn hands_on(index: Index, from: Query, to: Query) -> Bool {
  opaque

  any include: Query {
    index.shows_include(from, include) and pattern.in_context_of(from, include) == to
  }
}

// Whether `from` reaches no key, and `to` is a guess at what it meant.
spec fn is_retried_as(index: Index, from: Query, to: Query) -> Bool {
  opaque

  index.reaches_nothing(from) and any wanted in from {
    any guess in index.guesses(wanted) { to == retry(guess, pattern.has_context(from)) }
  }
}

spec fn leads_on(index: Index, from: Query, to: Query) -> Bool {
  hands_on(index, from, to) or is_retried_as(index, from, to)
}

// Whether the lookups reach no deleted key, and lead to no lookups but each other.
spec fn miss_together(index: Index, lookups: [Query], deleted: [Text]) -> Bool {
  every query in lookups {
    (every wanted in query {
      every id in deleted { not index.can_reach(wanted, id) }
    }) and every next: Query { not leads_on(index, query, next) or lookups.has(next) }
  }
}

// Whether the lookup reaches no deleted key, however it's retried and its context is handed down.
spec fn misses(index: Index, query: Query, deleted: [Text]) -> Bool {
  opaque

  any lookups: List<Query> {
    lookups.has(query) and miss_together(index, lookups, deleted)
  }
}

// Whether none of the lookups can reach any of the deleted keys.
pub spec fn all_miss(index: Index, lookups: [Query], deleted: [Text]) -> Bool {
  every query in lookups { misses(index, query, deleted) }
}

// Whether the key still has all its plural variants, its place in any array, and all that it
// includes in any language.
spec fn stays_whole(index: Index, key: CatalogKey, deleted: [Text]) -> Bool {
  (every variant in key.variants { not deleted.has(variant) })
    and all_miss(index, key.earlier_items, deleted)
    and every translation in key.translations { all_miss(index, translation.includes, deleted) }
}

pub spec fn is_safe_to_delete(index: Index, lookups: [Query], deleted: [Text]) -> Bool {
  all_miss(index, lookups, deleted)
    and every id, key in index.keys { deleted.has(id) or stays_whole(index, key, deleted) }
}

// Any of the `lookups` keeps keys alive, but only the `sure_lookups` among them make one used.
pub fn judge(index: Index, lookups: [Query], sure_lookups: [Query]) -> Verdicts {
  // Each key is in exactly one list, just once, and nothing else is in any.
  claim every id: Text {
    result.used.count_of(id) + result.possibly_used.count_of(id) + result.unused.count_of(id)
      == if index.keys.has(id) { 1 } else { 0 }
  }

  claim is_safe_to_delete(index, lookups, result.unused)

  // Nothing is kept without need, so unused messages can't keep each other alive, even in a cycle.
  claim every deleted: List<Text> {
    if is_safe_to_delete(index, lookups, deleted) {
      every id in deleted { not result.used.has(id) and not result.possibly_used.has(id) }
    }
  }

  starts = lookups.map(query => Node.lookup(query))
  alive = search(index, starts)
  prove every deleted: List<Text> {
    if is_safe_to_delete(index, lookups, deleted) {
      every id in deleted { not alive.has(:key(id)) }
    }
  } by {
    prove is_safe_to_delete(index, [], deleted)
    prove every start in starts { is_spared(index, start, deleted) }
    prove every id: Text {
      if alive.has(:key(id)) { is_needed(index, starts, :key(id)) }
    }
  }

  certain = graph.reachable(
    sure_lookups.map(query => Node.lookup(query)),
    node => certain_steps(index, node),
  )
  verdicts = sort_keys(index.keys.keys(), alive, certain)
  proof unreached_is_safe(index, lookups, alive, verdicts.unused)
  verdicts
}

// Returns the keys that would stay if the `named` ones were live, each with the position of the
// first of those that leads to it.
pub fn kept_with(index: Index, named: [Text]) -> Map<Text, Int> {
  claim every id in named { result.has(id) == index.keys.has(id) }
  claim is_safe_to_delete(index, [], index.keys.keys().filter(id => not result.has(id)))

  // Nothing is kept without need.
  claim every deleted: List<Text> {
    if is_safe_to_delete(index, [], deleted) and every id in named { not deleted.has(id) } {
      every id in deleted { not result.has(id) }
    }
  }

  reached = search(index, named.map(id => Node.key(id)))
  kept = Map.of_pairs(index.keys.keys().filter_map(id => (id, try reached.get(:key(id)))))
  prove every id: Text {
    kept.has(id) == (index.keys.has(id) and reached.has(:key(id)))
  }

  proof unreached_is_safe(index, [], reached, index.keys.keys().filter(id => not kept.has(id)))
  kept
}

fn sort_keys(ids: [Text], alive: Reached, certain: Set<Node>) -> Verdicts {
  claim every id: Text {
    result.used.count_of(id) + result.possibly_used.count_of(id) + result.unused.count_of(id)
      == ids.count_of(id)
  }

  claim every id: Text {
    result.used.has(id) == (ids.has(id) and alive.has(:key(id)) and certain.has(:key(id)))
      and result.possibly_used.has(id)
        == (ids.has(id) and alive.has(:key(id)) and not certain.has(:key(id)))
      and result.unused.has(id) == (ids.has(id) and not alive.has(:key(id)))
  }

  Verdicts {
    used: ids.filter(id => alive.has(:key(id)) and certain.has(:key(id))),
    possibly_used: ids.filter(id => alive.has(:key(id)) and not certain.has(:key(id))),
    unused: ids.filter(id => not alive.has(:key(id))),
    kept_by: Map.of_pairs(ids.filter_map(id => (id, try alive.get(:key(id))))),
  }
}

fn search(index: Index, starts: [Node]) -> Reached {
  claim every start in starts { result.has(start) }
  claim is_closed(index, result, [])
  claim every node, _ in result { is_needed(index, starts, node) }

  var reached = Map<Node, Int>()
  for position, start in starts {
    invariant every done in starts[..position] { reached.has(done) }
    invariant is_closed(index, reached, [])
    invariant every node, _ in reached { is_needed(index, starts, node) }

    var pending: List<Node> = [start]
    while pending.pop() is some(next) {
      invariant every done in starts[..position] { reached.has(done) }
      invariant reached.has(start) or pending.has(start)
      invariant is_closed(index, reached, pending)
      invariant every node, _ in reached { is_needed(index, starts, node) }
      invariant every node in pending { is_needed(index, starts, node) }

      if reached.has(next) { continue }
      proof need_spreads(index, starts, next)
      pending.append(possible_steps(index, next))
      reached[next] = position
    }
  }

  reached
}

spec fn leads_to(index: Index, from: Node, to: Node) -> Bool {
  match from {
    :lookup(query) => match to {
      :key(id) => any wanted in query { index.can_reach(wanted, id) }
      :lookup(next) => leads_on(index, query, next)
    }
    :key(id) => index.keys.get(id) is some(key) and match to {
      :key(variant) => key.variants.has(variant)
      :lookup(query) => key.earlier_items.has(query)
        or any translation in key.translations { translation.includes.has(query) }
    }
  }
}

fn possible_steps(index: Index, from: Node) -> List<Node> {
  claim every to: Node { result.has(to) == leads_to(index, from, to) }

  match from {
    :lookup(query) => {
      found = index.possible_keys(query)
      prove found.is_empty() == index.reaches_nothing(query)
      prove every next: Query { not (found.is_empty() and hands_on(index, query, next)) }
      others = if found.is_empty() { retries(index, query) } else { handed_on(index, query) }
      found.map(id => Node.key(id)) + others.map(next => Node.lookup(next))
    }
    :key(id) => {
      key = index.keys.get(id) else return []
      shown_with(key) + key.earlier_items.map(item => Node.lookup(item))
    }
  }
}

fn shown_with(key: CatalogKey) -> List<Node> {
  key.variants.map(variant => Node.key(variant))
    + key.translations
      .flat_map(translation => translation.includes)
      .map(query => Node.lookup(query))
}

// i18next passes a lookup's options on to the includes of the message that it finds.
fn handed_on(index: Index, query: Query) -> List<Query> {
  claim every next: Query { result.has(next) == hands_on(index, query, next) }

  if not pattern.has_context(query) { return [] }
  index.includes_of(query).filter_map(include => pattern.in_context_of(query, include))
}

// Each guess is a lookup of its own, so that one which many lookups share is only matched once.
fn retries(index: Index, query: Query) -> List<Query> {
  claim every next: Query {
    if index.reaches_nothing(query) { result.has(next) == is_retried_as(index, query, next) }
  }

  has_context = pattern.has_context(query)
  query.flat_map(wanted => index.guesses(wanted)).map(guess => retry(guess, has_context))
}

fn retry(guess: Pattern, has_context: Bool) -> Query {
  claim result.has(guess)

  if has_context { pattern.with_context([guess]) } else { [guess] }
}

fn certain_steps(index: Index, from: Node) -> List<Node> {
  match from {
    :lookup(query) => index.certain_keys(query).map(id => Node.key(id))
    :key(id) => shown_with(index.key(id))
  }
}

spec fn is_closed(index: Index, reached: Reached, pending: [Node]) -> Bool {
  every from: Node, to: Node {
    if reached.has(from) and leads_to(index, from, to) { reached.has(to) or pending.has(to) }
  }
}

spec fn is_spared(index: Index, node: Node, deleted: [Text]) -> Bool {
  match node {
    :lookup(query) => misses(index, query, deleted)
    :key(id) => not deleted.has(id)
  }
}

spec fn is_needed(index: Index, starts: [Node], node: Node) -> Bool {
  every deleted: List<Text> {
    if is_safe_to_delete(index, [], deleted)
        and every start in starts { is_spared(index, start, deleted) } {
      is_spared(index, node, deleted)
    }
  }
}

proof fn need_spreads(index: Index, starts: [Node], from: Node) {
  require is_needed(index, starts, from)
  claim every to: Node {
    if leads_to(index, from, to) { is_needed(index, starts, to) }
  }
}

proof fn unreached_is_safe(index: Index, lookups: [Query], alive: Reached, deleted: [Text]) {
  require every query in lookups { alive.has(:lookup(query)) }
  require is_closed(index, alive, []), every id in deleted { not alive.has(:key(id)) }
  require every id, _ in index.keys { deleted.has(id) or alive.has(:key(id)) }
  claim is_safe_to_delete(index, lookups, deleted)

  asked = alive.keys().filter_map(node => if node is :lookup(query) { query } else { none })
  prove every query: Query { asked.has(query) == alive.has(:lookup(query)) }
  prove every query in asked {
    every to: Node {
      if leads_to(index, :lookup(query), to) { alive.has(to) }
    }
  }

  prove miss_together(index, asked, deleted)
  prove every id, key in index.keys { deleted.has(id) or stays_whole(index, key, deleted) } by {
    prove every item in key.earlier_items { leads_to(index, :key(id), :lookup(item)) }
    prove every translation in key.translations {
      every query in translation.includes { leads_to(index, :key(id), :lookup(query)) }
    }
  }
}

pub proof fn order_is_ignored(index: Index, lookups: [Query], deleted: [Text], reordered: [Text]) {
  require every id: Text { deleted.has(id) == reordered.has(id) }
  claim is_safe_to_delete(index, lookups, deleted) == is_safe_to_delete(index, lookups, reordered)

  prove every asked: List<Query> {
    miss_together(index, asked, deleted) == miss_together(index, asked, reordered)
  }

  prove every query: Query {
    misses(index, query, deleted) == misses(index, query, reordered)
  }
}

// What's in both of two safe deletions is safe to delete.
pub proof fn overlap_is_safe(
  index: Index,
  lookups: [Query],
  first: [Text],
  second: [Text],
  both: [Text],
) {
  require is_safe_to_delete(index, lookups, first), is_safe_to_delete(index, [], second)
  require every id: Text { both.has(id) == (first.has(id) and second.has(id)) }
  claim is_safe_to_delete(index, lookups, both)

  prove every asked: List<Query> {
    if miss_together(index, asked, first) or miss_together(index, asked, second) {
      miss_together(index, asked, both)
    }
  }

  prove every query: Query {
    if misses(index, query, first) or misses(index, query, second) { misses(index, query, both) }
  }
}

pub proof fn spares_reached(
  index: Index,
  lookups: [Query],
  deleted: [Text],
  wanted: Pattern,
  id: Text,
) {
  require all_miss(index, lookups, deleted), index.can_reach(wanted, id)
  require any query in lookups { query.has(wanted) }
  claim not deleted.has(id)
}

// Only a pattern that's too long for any memory breaks this.
pub spec fn retries_fit(index: Index, query: Query, wanted: Pattern) -> Bool {
  wanted.under_prefix() returns _
    and pattern.has_context(query) returns _
    and index.guesses(wanted) returns _
    and every guess in index.guesses(wanted) { retry(guess, pattern.has_context(query)) returns _ }
}

pub proof fn spares_guesses(index: Index, query: Query, wanted: Pattern, deleted: [Text]) {
  require retries_fit(index, query, wanted)
  require all_miss(index, [query], deleted), index.reaches_nothing(query), query.has(wanted)
  claim every guess in index.guesses(wanted) {
    every id in deleted { not index.can_reach(guess, id) }
  } by {
    prove is_retried_as(index, query, retry(guess, pattern.has_context(query)))
    prove every lookups: List<Query> {
      if lookups.has(query) and miss_together(index, lookups, deleted) {
        lookups.has(retry(guess, pattern.has_context(query))) and not index.can_reach(guess, id)
      }
    }
  }
}

pub proof fn spares_includes(
  index: Index,
  lookups: [Query],
  deleted: [Text],
  id: Text,
  text: keys.Translation,
) {
  require is_safe_to_delete(index, lookups, deleted), not deleted.has(id)
  require index.keys.get(id) is some(key) and key.translations.has(text)
  claim all_miss(index, text.includes, deleted)
}

pub proof fn spares_variants(
  index: Index,
  lookups: [Query],
  deleted: [Text],
  id: Text,
  variant: Text,
) {
  require is_safe_to_delete(index, lookups, deleted), deleted.has(variant)
  require index.keys.get(id) is some(key) and key.variants.has(variant)
  claim deleted.has(id)
}

pub proof fn spares_earlier_items(
  index: Index,
  lookups: [Query],
  deleted: [Text],
  id: Text,
  items: [Query],
) {
  require is_safe_to_delete(index, lookups, deleted), not deleted.has(id)
  require index.keys.get(id) is some(key) and every item in items { key.earlier_items.has(item) }
  claim all_miss(index, items, deleted)
}
