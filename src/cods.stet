// Cash on delivery. It's a part only if the message leaves no doubt about how much to collect.
part of parts

// "COD" and the amounts that directly follow it, which are the words at the positions `from..to`.
// A fee starts at the words that head it, as in "biaya admin COD 3rb".
pub data Cod { from: Size, to: Size, amounts: List<Rupiah>, has_plus: Bool, is_fee: Bool }

// There's a COD, and each one has this amount, with no other and no "+" after it. None is a fee.
pub spec fn all_say(cods: [Cod], amount: Int) -> Bool {
  cods.size > 0 and every cod in cods {
    cod.amounts.size == 1 and cod.amounts[0] == amount and not cod.has_plus and not cod.is_fee
  }
}

// The amount to collect, if there's no doubt about it.
pub fn agreed_amount(cods: [Cod]) -> Rupiah? {
  claim every amount: Rupiah { (result == amount) == all_say(cods, amount) }

  amount = try (try cods.first()).amounts.first()
  if cods.all(cod => cod.amounts == [amount] and not cod.has_plus and not cod.is_fee) {
    amount
  } else {
    none
  }
}

fn Reader.find_cods(self) -> List<Cod> {
  var cods = List<Cod>()
  for at in (source_end(@text, @words) else 0)..@words.size {
    if is_cod_word(@words[at].key) and not @is_denied(at) { cods.push(@cod_at(at)) }
  }

  cods
}

// The COD that the word at this position is in.
fn Reader.cod_around(self, at: Size) -> read Cod? {
  cod = try @cods.get(@cods.partition_point(cod => cod.to <= at))
  if cod.from <= at { cod } else { none }
}

// Reads the COD at this word, unless the amount is in doubt. Then its words stay as they are.
fn Reader.cash_at(self, at: Size) -> Reading? {
  amount = try @cash
  Reading { label: Label { role: :cod(amount), text: "" }, from: at, to: (try @cod_around(at)).to }
}

// The punctuation and the line breaks between this word and the next, or the message's end.
fn Reader.marks_after(self, at: Size) -> Text {
  marks_in(@text[@words[at].end..(@words.get(at + 1)?.start else @text.size)])
}

// As the COD is in "non COD", "COD: tidak" and "COD: -".
fn Reader.is_denied(self, at: Size) -> Bool {
  if @denies_cod(at - 1) { return true }

  // The dash in "COD: - 150rb" may be no more than a dash.
  marks = @marks_after(at)
  (marks == ":" and @words.get(at + 1) is some(next) and answers_no(next.key))
    or (marks.starts_with(":-") and (marks.has('\n') or @amount_at(at + 1) is none))
}

fn Reader.denies_cod(self, at: Int) -> Bool {
  @words.get(at + 1) is some(next)
    and is_cod_word(next.key)
    and next.gap is :space | :joined
    and denies_next_word(@words[at].key)
}

// Whether a COD or "non COD" starts here. If a name took in the "non" or a fee's "biaya", an answer
// could replace it.
fn Reader.starts_cod(self, at: Size) -> Bool { @cod_around(at)?.from == at or @denies_cod(at) }

// Whether this word comes right after one that means a fee.
fn Reader.follows_fee(self, at: Size) -> Bool {
  @words.get(at - 1) is some(before) and means_fee(before.key) and @follows_only_spaces(at)
}

fn Reader.follows_only_spaces(self, at: Size) -> Bool {
  between = @text[@words[at - 1].end..@words[at].start]
  between.chars.all(char => char != '\n' and words.is_unseen(char))
}

fn Reader.cod_at(self, at: Size) -> Cod {
  var from = at
  while @follows_fee(from) { from -= 1 }
  is_fee = from < at

  var amounts = List<Rupiah>(), to = at + 1
  var is_direct = @marks_after(at) is "" | ":"
  while is_direct and @amount_at(to) is some((amount, end)) {
    amounts.push(amount)
    to = end
    is_direct = @may_add_amount(to)
  }

  if amounts.size == 1 and (@is_glued(to) or @may_be_thousands(to)) {
    return Cod { from, to, amounts: [], has_plus: false, is_fee }
  }

  phone_pluses = if to < @words.size and @has_plus(to) and @starts_phone(to) { 1 } else { 0 }
  Cod { from, to, amounts, has_plus: @marks_after(to - 1).count("+") > phone_pluses, is_fee }
}

// Whether an amount here would directly follow the one before. Five digits after a comma are more
// likely a postal code.
fn Reader.may_add_amount(self, at: Size) -> Bool {
  word = @words.get(at) else return false
  marks = @marks_after(at - 1)
  marks.has('+') or not (marks.has('\n') or (word.gap is :stop and is_postal_code(word.key)))
}

// Whether this word touches an amount and may change it, as in "1500rbu" and "1jt200".
fn Reader.is_glued(self, at: Size) -> Bool {
  @words.get(at) is some(word)
    and word.start == @words[at - 1].end
    and word.kind is not :symbols
    and not is_everyday(word.key)
    and heading_around(@words, at) is none
    and @part_at(at, :note) is none
}

// As the 200 may be in "1jt 200".
fn Reader.may_be_thousands(self, at: Size) -> Bool {
  word = @words.get(at) else return false
  multiplier(@words[at - 1].key) == 1_000_000
    and word.kind is :digits
    and word.key.size is 2 | 3
    and @follows_only_spaces(at)
    and not @is_distance(if @is_decimals(at + 1) { at + 1 } else { at })
    and @phone_end(at) is none
}

// The amount that starts here, with or without "Rp", and the position after it.
fn Reader.amount_at(self, at: Size) -> (Rupiah, Size)? {
  has_currency = is_currency((try @words.get(at)).key) and @marks_after(at) is "" | "."
  from = if has_currency { at + 1 } else { at }
  first = try @words.get(from)
  if first.kind is not :digits or @is_other_number(from) or @is_distance(from) { return none }

  // All of a number counts, so that "150.000,50" isn't taken for 150.000.
  var to = from + 1
  while @words.get(to) is some(group)
      and group.kind is :digits
      and @text[@words[to - 1].end..group.start] is "." | ","
      and not (group.key.size > 3 and @is_other_number(to)) {
    to += 1
  }

  number = @text[first.start..@words[to - 1].end]
  if @words.get(to) is some(unit)
      and multiplier(unit.key) is some(times)
      and @marks_after(to - 1) == "" {
    return (try scaled_amount(number, times), to + 1)
  }

  // "6221 555 1234" is a landline, but "625000 0812 3456 7890" starts with a price.
  if to == from + 1
      and @phone_end(from) is not none
      and not (to < @words.size and @starts_phone(to)) {
    return none
  }

  (try whole_amount(number), to)
}

fn Reader.is_other_number(self, at: Size) -> Bool { @is_listed_code(at) or @starts_phone(at) }
