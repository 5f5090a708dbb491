// Tries one repair on a value, and remembers the result if many fields ask for it.

import ./form { Choice, FormId, Forms, PoolId }
import ./form_rules { are_ids, is_linked_choice, is_pool, is_usable }
import ./ranking { closest_scalar }
import ./repair { RepairSort, kind_given }
import ./repair_rules { is_accepted, is_only_match, result_of }
import ./score { Closest, fits_best }
import ./slips { as_listed, as_number, as_truth, is_ambiguous }
import ./value { Value }

// What a repair makes of a value, and the alternative that's closest to that.
pub data Attempt { value: Value, best: Closest }

// An attempt may be shared by fields of several names, so it doesn't say whether it's ambiguous.
pub fn Attempt.is_accepted(self, forms: Forms, choice: Choice) -> Bool {
  @best.score.fit.passes() and not is_ambiguous(forms, choice, @value)
}

pub fn attempt(forms: Forms, ids: [FormId], sort: RepairSort, sent: Value) -> Attempt? {
  proved require is_usable(forms) and are_ids(ids, forms.all.size)
  claim is_attempt(result, forms, ids, sort, sent)

  value = try match sort {
    :listed => as_listed(forms, ids, sent)
    :number => as_number(sent)
    :truth => as_truth(sent)
    :blank => none
  }

  Attempt { best: closest_scalar(forms, ids, value), value }
}

// Says whether the place accepts what one of the allowed repairs makes of a value.
pub fn can_repair(forms: Forms, allowed: [RepairSort], choice: Choice, value: Value) -> Bool {
  proved require is_usable(forms) and is_linked_choice(forms, choice)
  claim result == any sort in allowed { is_accepted(forms, choice, sort, value) }

  allowed.any(
    sort => attempt(forms, choice.ids, sort, value) is some(tried)
      and tried.is_accepted(forms, choice)
  )
}

// The attempts that have been made on one value.
pub type Attempts {
  // How many times its repairs were tried and not remembered. This stops at `usual_tries`.
  uncached_tries: Int = 0,

  // That's boxed, since few values need it.
  cache: Box<Cache>? = none,
}

// What each repair has made of the value in each pool, if anything.
type Cache = Map<(RepairSort, PoolId), Attempt?>

pub fn Attempts.new() -> Attempts { Attempts {} }

// A value that only one field asks about seldom has its repairs tried more often. To remember
// them sooner would cost memory for every value that's repaired.
const usual_tries = 8

// Notes that the value's repairs are about to be tried, and says whether to remember them.
pub fn Attempts.begin_try(edit self) -> Bool {
  if @uncached_tries >= usual_tries { return true }

  @uncached_tries += 1
  false
}

// Many fields may share the same alternatives, and this only tries a repair on those once.
pub fn Attempts.cached(
  edit self,
  forms: Forms,
  choice: Choice,
  sort: RepairSort,
  sent: Value,
) -> Attempt? {
  proved require is_usable(forms) and is_linked_choice(forms, choice) and @describe(forms, sent)
  claim @describe(forms, sent)
  claim is_attempt(result, forms, choice.ids, sort, sent)

  pool = choice.pools.get(try kind_given(sort)) else return attempt(forms, choice.ids, sort, sent)
  var known = @cache.take() else Box.of(Cache())
  tried = copy known.value.get_or_insert_by(
    (sort, pool),
    () => attempt(forms, forms.pools[pool], sort, sent),
  )
  @cache = known
  proof pool_has_the_same_attempt(tried, forms, choice.ids, forms.pools[pool], sort, sent)
  tried
}

// Each attempt that's remembered is right about the value that was sent.
pub spec fn Attempts.describe(self, forms: Forms, sent: Value) -> Bool {
  if @cache is some(known) {
    every key, tried in known.value {
      forms.pools.get(key.1) is some(pool) and is_attempt(tried, forms, pool, key.0, sent)
    }
  }
}

pub spec fn is_attempt(
  tried: Attempt?,
  forms: Forms,
  ids: [FormId],
  sort: RepairSort,
  sent: Value,
) -> Bool {
  made = tried else return result_of(forms, ids, sort, sent) is none
  identical(result_of(forms, ids, sort, sent), some(made.value))
    and fits_best(made.best, forms, [], ids, made.value)
}

// The alternatives that a pool leaves out make no difference to a repair.
proof fn pool_has_the_same_attempt(
  tried: Attempt?,
  forms: Forms,
  ids: [FormId],
  pool: [FormId],
  sort: RepairSort,
  sent: Value,
) {
  require kind_given(sort) is some(kind) and is_pool(forms.all, ids, kind, pool)
  require is_attempt(tried, forms, pool, sort, sent)
  claim is_attempt(tried, forms, ids, sort, sent)

  prove if sort == :listed {
    every value: Value {
      is_only_match(forms, pool, sent, value) == is_only_match(forms, ids, sent, value)
    }
  }

  prove identical(result_of(forms, pool, sort, sent), result_of(forms, ids, sort, sent))
}
