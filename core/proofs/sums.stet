// Sums that have a term for every blade.

part of dense

pub proof fn only_one_blade_counts(place: Blade, amount: fn(Blade) -> Int) {
  require every blade: Blade { blade == place or amount(blade) == 0 }

  claim blades().sum(blade => amount(blade)) == amount(place)

  sum_differs_at(blades(), place, blade => amount(blade), _ => 0)
}

// An exclusive or only shuffles the blades.
proof fn sums_shuffle(shift: Blade, amount: fn(Blade) -> Int, shuffled: fn(Blade) -> Int) {
  require every blade: Blade { shuffled(blade) == amount(blade ^ shift) }

  claim blades().sum(blade => shuffled(blade)) == blades().sum(blade => amount(blade))

  prove every a: Blade {
    shuffled(a) == blades().sum(b => if b == a ^ shift { amount(b) } else { 0 })
  } by {
    only_one_blade_counts(a ^ shift, b => if b == a ^ shift { amount(b) } else { 0 })
  }

  prove every b: Blade {
    amount(b) == blades().sum(a => if b == a ^ shift { amount(b) } else { 0 })
  } by {
    prove every a: Blade { (b == a ^ shift) == (a == b ^ shift) }
    only_one_blade_counts(b ^ shift, a => if b == a ^ shift { amount(b) } else { 0 })
  }

  sum_by_rows_or_columns(
    blades(),
    blades(),
    (a, b) => if b == a ^ shift { amount(b) } else { 0 },
    a => shuffled(a),
    b => amount(b),
  )
}

// A row times a table times a column is the same, whichever product comes first.
proof fn sums_regroup(
  row: fn(Blade) -> Int,
  table: fn(Blade, Blade) -> Int,
  column: fn(Blade) -> Int,
  row_by_table: fn(Blade) -> Int,
  table_by_column: fn(Blade) -> Int,
) {
  require every b: Blade { row_by_table(b) == blades().sum(a => row(a) * table(a, b)) }
  require every a: Blade {
    table_by_column(a) == blades().sum(b => table(a, b) * column(b))
  }

  claim blades().sum(b => row_by_table(b) * column(b))
    == blades().sum(a => row(a) * table_by_column(a))

  prove every a: Blade {
    row(a) * table_by_column(a) == blades().sum(b => row(a) * table(a, b) * column(b))
  } by {
    sum_scaled(
      blades(),
      row(a),
      b => table(a, b) * column(b),
      b => row(a) * table(a, b) * column(b),
    )
  }

  prove every b: Blade {
    row_by_table(b) * column(b) == blades().sum(a => row(a) * table(a, b) * column(b))
  } by {
    sum_scaled(
      blades(),
      column(b),
      a => row(a) * table(a, b),
      a => row(a) * table(a, b) * column(b),
    )
  }

  sum_by_rows_or_columns(
    blades(),
    blades(),
    (a, b) => row(a) * table(a, b) * column(b),
    a => row(a) * table_by_column(a),
    b => row_by_table(b) * column(b),
  )
}

proof fn sums_combine(
  m: Int,
  first: fn(Blade) -> Int,
  n: Int,
  second: fn(Blade) -> Int,
  both: fn(Blade) -> Int,
) {
  require every blade: Blade { both(blade) == m * first(blade) + n * second(blade) }

  claim blades().sum(blade => both(blade))
    == m * blades().sum(blade => first(blade)) + n * blades().sum(blade => second(blade))

  sum_scaled(blades(), m, blade => first(blade), blade => m * first(blade))
  sum_scaled(blades(), n, blade => second(blade), blade => n * second(blade))
}
