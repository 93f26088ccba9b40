// Shares out the connections, so that offices can't shut out each other, or an editor who has to
// postpone a release.
import server/slots

// `spare` limits the connections that offices hold between them beyond one each.
pub data Quotas { per_office: Int, all_offices: Int, spare: Int }

pub fn Quotas.new(capacity: Int, office_count: Size) -> Quotas {
  require capacity > 0

  // There's always room for an editor, and spare connections never take an office's only one.
  claim result.all_offices < capacity
  claim if office_count < capacity {
    result.spare >= 0 and office_count + result.spare <= result.all_offices
  }

  per_office = capacity.ceil_div(2)
  if office_count >= capacity {
    return Quotas { per_office, all_offices: capacity - capacity.ceil_div(8), spare: capacity / 2 }
  }

  // At three quarters, the listener starts to refuse busy public addresses, and an editor may be
  // behind the same one as an office.
  all_offices = max(office_count, capacity - capacity.ceil_div(3))
  Quotas { per_office, all_offices, spare: all_offices - office_count }
}

// Runs one of an office's connections, or returns false if it may not have another.
pub fn Quotas.try_run<E>(self, office: Str, session: fn() fails E) -> Bool fails E {
  own = slots.Limit { name: "an office's connections", max_per_key: @per_office }
  all = slots.Limit { name: "all offices' connections", max_per_key: @all_offices }
  reserved = slots.Limit { name: "an office's reserved connection", max_per_key: 1 }
  spare = slots.Limit { name: "spare connections", max_per_key: @spare }

  in_slot(own, office, () => in_slot(all, "", () => {
    slots.try_run(reserved, office, session) is not none
      or slots.try_run(spare, "", session) is not none
  }))
}

fn in_slot<E>(limit: slots.Limit, key: Str, attempt: fn() -> Bool fails E) -> Bool fails E {
  slots.try_run(limit, key, attempt) else false
}
