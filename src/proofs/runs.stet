// Lemmas about the runs that `chunks_by` finds in a sorted list.

// If a list is sorted by a key, each key has exactly one run, which holds all of its items.
pub proof fn runs_are_groups<T: Exact, K: Equal + Exact>(
  items: [T],
  key: fn(T) -> K,
  is_before: fn(K, K) -> Bool,
) {
  require items.sorted((a, b) => is_before(key(a), key(b)))
  require every a in items {
    every b in items {
      (key(a) == key(b)) == not (is_before(key(a), key(b)) or is_before(key(b), key(a)))
        and (key(a) == key(b)) == identical(key(a), key(b))
    }
  }

  decreases items.size

  spec runs = items.chunks_by(key)
  claim every run in runs {
    any item in items { identical(item, run[0]) }
  }

  claim every run in runs {
    identical(run, items.filter(item => key(item) == key(run[0])))
  }

  claim every item in items {
    any run in runs { key(run[0]) == key(item) }
  }

  claim every j in 0..runs.size {
    every i in 0..j { is_before(key(runs[i][0]), key(runs[j][0])) }
  }

  if items.size > 0 {
    unfold items.chunks_by(key)
    end = runs[0].size
    prove identical(runs[0], items[..end])
    prove identical(runs, [items[..end]] + items[end..].chunks_by(key))
    prove every i in 0..end { key(items[i]) == key(items[0]) }
    prove end == items.size or key(items[end]) != key(items[0])
    prove every i in end..items.size { is_before(key(items[0]), key(items[i])) }
    runs_are_groups(items[end..], key, is_before)
    prove identical(items, items[..end] + items[end..])
    prove identical(items[..end], items.filter(item => key(item) == key(items[0]))) by {
      filter_join(items[..end], items[end..], item => key(item) == key(items[0]))
      filter_all(items[..end], item => key(item) == key(items[0]))
      filter_none(items[end..], item => key(item) == key(items[0]))
    }

    prove every run in items[end..].chunks_by(key) {
      identical(run, items.filter(item => key(item) == key(run[0])))
    } by {
      filter_join(items[..end], items[end..], item => key(item) == key(run[0]))
      filter_none(items[..end], item => key(item) == key(run[0]))
    }
  }
}
