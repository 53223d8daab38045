// The steps of renumbering.keeps_trial_balance. Both of its reports are kept, so each line holds
// the same accounts, and its figures are sums of the same entries.
part of renumbering

proof fn figures_are_kept(
  in_a: [DatedEntry],
  of_a: Figures,
  a_holds: fn(Text) -> Bool,
  in_b: [DatedEntry],
  of_b: Figures,
  b_holds: fn(Text) -> Bool,
  period: Period,
  renumber: fn(Text) -> Text,
) {
  require are_same_dated_entries(in_a, in_b, renumber)
  require every number: Text { a_holds(number) == b_holds(renumber(number)) }
  require of_a.are_of(in_a, period, a_holds) and of_b.are_of(in_b, period, b_holds)

  claim of_a.turnover == of_b.turnover and of_a.opening + of_a.moved == of_b.opening + of_b.moved

  prove every when: Time {
    every side: Side {
      entered_at(in_a, period, when, side, a_holds) == entered_at(in_b, period, when, side, b_holds)
    }
  } by {
    permutation_sum(
      in_a.map(each => (each.date, renumber(each.entry.account), each.entry.amount)),
      in_b.map(each => (each.date, Text(each.entry.account), each.entry.amount)),
      each => if trial.time_of(each.0, period) == when and b_holds(each.1) {
        each.2.on(side).units
      } else {
        0
      },
    )
  }
}

proof fn cuts_are_kept(
  in_a: [DatedEntry],
  in_b: [DatedEntry],
  period: Period,
  renumber: fn(Text) -> Text,
) {
  require are_same_dated_entries(in_a, in_b, renumber)

  claim are_same_entries(entries_before(in_a, period), entries_before(in_b, period), renumber)
  claim are_same_entries(entries_up_to(in_a, period), entries_up_to(in_b, period), renumber)

  cut_is_kept(in_a, in_b, date => date < period.from, renumber)
  cut_is_kept(in_a, in_b, date => date <= period.to, renumber)
}

proof fn cut_is_kept(
  in_a: [DatedEntry],
  in_b: [DatedEntry],
  is_chosen: fn(Date) -> Bool,
  renumber: fn(Text) -> Text,
) {
  require are_same_dated_entries(in_a, in_b, renumber)

  claim are_same_entries(
    in_a.filter(each => is_chosen(each.date)).map(each => each.entry),
    in_b.filter(each => is_chosen(each.date)).map(each => each.entry),
    renumber,
  )

  before = in_a.map(each => (each.date, renumber(each.entry.account), each.entry.amount))
  after = in_b.map(each => (each.date, Text(each.entry.account), each.entry.amount))
  permutation_map(
    before.filter(each => is_chosen(each.0)),
    after.filter(each => is_chosen(each.0)),
    each => (each.1, each.2),
  )
  cut_first_or_last(in_a, is_chosen, renumber)
  cut_first_or_last(in_b, is_chosen, number => number)
}

proof fn cut_first_or_last(
  entries: [DatedEntry],
  is_chosen: fn(Date) -> Bool,
  renumber: fn(Text) -> Text,
) {
  decreases entries.size

  claim entries
      .filter(each => is_chosen(each.date))
      .map(each => each.entry)
      .map(entry => (renumber(entry.account), entry.amount))
    == entries
      .map(each => (each.date, renumber(each.entry.account), each.entry.amount))
      .filter(each => is_chosen(each.0))
      .map(each => (each.1, each.2))

  if entries.size > 0 {
    cut_first_or_last(entries[..entries.size - 1], is_chosen, renumber)
  }
}

proof fn books_are_kept(
  a: Tree,
  in_a: [Entry],
  first: Report,
  b: Tree,
  in_b: [Entry],
  second: Report,
  renumber: fn(Text) -> Text,
) {
  require is_same_tree(a, b, renumber) and are_same_entries(in_a, in_b, renumber)
  require first.is_of(a, in_a) and second.is_of(b, in_b)

  claim pairing_of(a, b, renumber).keeps_books(a.shape, first.lines, b.shape, second.lines)

  pairing = pairing_of(a, b, renumber)
  shape_is_kept(a, b, renumber)
  places_are_kept(a, b, pairing)
  entries_are_kept(in_a, in_b, renumber)
}

proof fn nesting_is_kept(
  a: Shape,
  in_a: [Line],
  b: Shape,
  in_b: [Line],
  pairing: Pairing,
  row: Size,
  top: Size,
) {
  require pairing.keeps_books(a, in_a, b, in_b) and row < in_a.size and top < in_a.size
  decreases a.rank(row)

  claim is_within(a, in_a, row, top) == is_within(b, in_b, pairing.to[row], pairing.to[top])

  total_is_kept(a, in_a, b, in_b, pairing, row)
  if in_a[row].under is some(above) { nesting_is_kept(a, in_a, b, in_b, pairing, above, top) }
}

proof fn holding_is_kept(
  a: Tree,
  in_a: [Line],
  b: Tree,
  in_b: [Line],
  renumber: fn(Text) -> Text,
  number: Text,
  top: Size,
) {
  require is_same_tree(a, b, renumber) and top < a.accounts.size
  require pairing_of(a, b, renumber).keeps_books(a.shape, in_a, b.shape, in_b)

  claim counts_toward(a, in_a, number, top)
    == counts_toward(b, in_b, renumber(number), pairing_of(a, b, renumber).to[top])

  pairing = pairing_of(a, b, renumber)
  shape_is_kept(a, b, renumber)
  if a.accounts.find_where(account => account.number == number) is some(row) {
    nesting_is_kept(a.shape, in_a, b.shape, in_b, pairing, row, top)
  }
}

proof fn line_is_kept(
  a: Tree,
  in_a: [DatedEntry],
  first: Trial,
  b: Tree,
  in_b: [DatedEntry],
  second: Trial,
  period: Period,
  renumber: fn(Text) -> Text,
  row: Size,
  moved: Size,
) {
  require is_same_tree(a, b, renumber) and are_same_dated_entries(in_a, in_b, renumber)
  require first.is_of(a, in_a, period) and second.is_of(b, in_b, period)
  require row < a.accounts.size and moved < b.accounts.size
  require b.accounts[moved].number == renumber(a.accounts[row].number)

  claim first.lines[row] == second.lines[moved]

  pairing = pairing_of(a, b, renumber)
  shape_is_kept(a, b, renumber)
  cuts_are_kept(in_a, in_b, period, renumber)
  books_are_kept(
    a,
    entries_before(in_a, period),
    first.opening,
    b,
    entries_before(in_b, period),
    second.opening,
    renumber,
  )
  total_is_kept(a.shape, first.opening.lines, b.shape, second.opening.lines, pairing, row)
  books_are_kept(
    a,
    entries_up_to(in_a, period),
    first.closing,
    b,
    entries_up_to(in_b, period),
    second.closing,
    renumber,
  )
  prove every number: Text {
    counts_toward(a, first.closing.lines, number, row)
      == counts_toward(b, second.closing.lines, renumber(number), moved)
  } by {
    holding_is_kept(a, first.closing.lines, b, second.closing.lines, renumber, number, row)
  }

  figures_are_kept(
    in_a,
    first.lines[row],
    number => counts_toward(a, first.closing.lines, number, row),
    in_b,
    second.lines[moved],
    number => counts_toward(b, second.closing.lines, number, moved),
    period,
    renumber,
  )
}
