// These tests run the real Python, and record how it behaves, faults included.
import ./books { Number, Turnover }
import ./helpers { credit, debit }
import ./prefixes

fn printed(chart: List<Text>, entries: [Entry]) -> Text {
  Legacy.subtotals(chart, entries).map((number, amount) => "{number}={amount}").join(" ")
}

test "an entry counts toward every number that its own starts with" {
  entries = [debit("1.1.01", 100.10), credit("1.1.01", 0.30), debit("1.2", 5)]
  expect printed(["1", "1.1", "1.1.01", "1.2", "4"], entries)
    == "1=104.80 1.1=99.80 1.1.01=99.80 1.2=5.00 4=0.00"
}

test "the first digit says whether an account holds debits or credits" {
  entries = [credit("1", 1), credit("2", 2), credit("3", 3), credit("4", 4)]
  expect printed(["1", "2", "3", "4"], entries) == "1=-1.00 2=2.00 3=3.00 4=-4.00"
}

test "it misgroups Mexican numbers" {
  entries = [debit("102.1", 7), debit("102.10", 20)]
  expect printed(["100", "102.1", "102.10"], entries) == "100=0.00 102.1=27.00 102.10=20.00"
}

test "it drops an entry that no number in the chart is a prefix of" {
  expect printed(["1"], [debit("9.9", 7)]) == "1=0.00"
}

// Numbers this short, from so few characters, often start with one another.
type Letter = Int where 0 <= it <= 5
type Spelling = List<Letter> where 1 <= it.size <= 3

fn spell(spelling: Spelling) -> Number {
  letters: List<Text> = ["1", "2", "3", "4", ".", "ñ"]
  spelling.map(letter => letters[letter]).join("")
}

test "it gives the amounts that the proofs take it to give" (
  listed: List<Spelling>,
  postings: List<(Spelling, i32, i32)>,
) {
  entries = postings.map(((account, debits, credits)) => Entry {
    account: spell(account),
    amount: Turnover { debits: Money.units(debits), credits: Money.units(credits) },
  })

  numbers = Set.of(listed.map(each => spell(each))).keys()
  found = amounts(numbers.map(number => Listing { number, name: "" }), entries)
  claim every row, number in numbers { found[row] == prefixes.old_amount(number, entries) }
}

test "a line that the function leaves out isn't taken for zero" {
  Legacy.subtotals.answer_next(Map())
  expect amounts([Listing { number: "1", name: "Ativo" }], []) fails LegacyFailed {
    reason: "it gave no amount for 1",
  }
}

test "an amount that no entries could add up to is refused" {
  Legacy.subtotals.answer_next(Map.of_pairs([(Text("1"), max_volume * -9)]))
  expect amounts([Listing { number: "1", name: "Ativo" }], []) fails LegacyFailed {
    reason: "its amount for 1 is more than was entered",
  }
}
