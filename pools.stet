// A pool is those of a choice's alternatives that compete for one kind of value. Choices that use
// the same name often have the same pool, even if one of them also allows null. A value is then
// ranked among those alternatives once, and not once for each choice.

import ./form { FormId, Forms, PoolId }
import ./form_rules { are_ids, are_pools, is_pool }
import ./value { Kind }

// The pools for each list of alternatives that has any.
pub type PoolsByIds = Map<List<FormId>, Map<Kind, PoolId>>

// Fills in `forms.pools`. A choice that shares no alternative with another gets none, since it's
// only asked about a value once.
pub fn find_pools(edit forms: Forms, choices: [List<FormId>]) -> PoolsByIds {
  proved require every ids in choices { are_ids(ids, forms.all.size) }
  claim identical(forms.all, old forms.all) and (old forms.pools).is_prefix_of(forms.pools)
  claim every ids, pools in result { are_pools(forms, ids, pools) }

  var uses = Map<FormId, Int>()
  for ids in choices {
    for id in ids { uses.increment(id) }
  }

  var found = PoolsByIds(), known = Map<List<FormId>, PoolId>()
  for ids in choices {
    invariant every pool, id in known { forms.pools.get(id) == pool }
    invariant every each, pools in found { are_pools(forms, each, pools) }

    if found.has(ids) or ids.all(id => uses.get(id) == 1) { continue }

    var pools = Map<Kind, PoolId>()
    for kind in Kind.all {
      invariant every pool, id in known { forms.pools.get(id) == pool }
      invariant every each, others in found { are_pools(forms, each, others) }
      invariant are_pools(forms, ids, pools)

      pool = pool_for(forms, ids, kind)
      if not known.has(pool) {
        known[pool] = forms.pools.size
        forms.pools.push(pool)
      }

      pools[kind] = known[pool]
    }

    found[ids] = pools
  }

  found
}

// If no alternative takes the kind, they all tie, and so the first one stands for them.
fn pool_for(forms: Forms, ids: [FormId], kind: Kind) -> List<FormId> {
  proved require are_ids(ids, forms.all.size)
  claim is_pool(forms.all, ids, kind, result)

  takers = ids.filter(id => forms.form(id).takes(kind))
  if takers.is_empty() { [ids[0]] } else { takers }
}
