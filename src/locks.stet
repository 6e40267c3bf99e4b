// The strengths of a lock on a plan, and which of them exclude each other.

// From the weakest to the strongest.
pub table Strength | label: Str {
  key_share        | "key-share"  // Keeps the plan and its number, for a sign-up or a merge into it.
  no_key_update    | "edit"  // Changes the description, or closes or reopens the plan.
  exclusive        | "exclusive"  // Creates, deletes, renumbers or merges away the plan.
}

pub table conflicts(held: Strength, wanted: Strength) -> Bool {
  :key_share     | :key_share or :no_key_update => false
  :no_key_update | :key_share                   => false
  _              | _                            => true
}

// Returns the lock that a transaction has after it's granted `wanted`.
pub fn upgraded(held: Strength?, wanted: Strength) -> Strength {
  if held is some(strength) and Int(strength) > Int(wanted) { strength } else { wanted }
}

// It doesn't matter who came first.
claim every a: Strength, b: Strength { conflicts(a, b) == conflicts(b, a) }

// An upgrade keeps out everyone that either of its two locks would.
claim every held: Strength, wanted: Strength, other: Strength {
  conflicts(upgraded(held, wanted), other) == (conflicts(held, other) or conflicts(wanted, other))
}

expect not conflicts(:key_share, :key_share) and not conflicts(:key_share, :no_key_update)
expect conflicts(:no_key_update, :no_key_update)
expect Strength.all.all(held => conflicts(held, :exclusive))
